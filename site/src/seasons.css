.seasons { display: grid; gap: 0.75rem }
p { display: flex; align-items: center; gap: 0.6rem }
p :global(svg) { flex: none; width: 1.4rem; height: 1.4rem; color: var(--primary-text) }
ol { display: grid; grid-template-columns: repeat(12, minmax(0, 1fr)); gap: 2px; margin: 0; padding: 0; list-style: none }

li {
  margin: 0;
  padding: 0.45rem 0;
  border-radius: 3px;
  background: light-dark(#dbe7f5, #1c2d44);
  font-size: clamp(0.6rem, 2.4vw, 0.85rem);
  text-align: center;
}

li.dry { background: light-dark(#f8e6b9, #40341a) }
li.now { background: var(--primary); color: var(--primary-foreground); font-weight: 700 }
li.now.dry { background: #e0a82e; color: #2a1d03 }
