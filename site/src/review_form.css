.scale { display: grid; grid-template-columns: repeat(auto-fit, minmax(8.5rem, 1fr)); gap: 0.5rem }
.scale label { position: relative; display: grid; grid-template-columns: 1fr; justify-items: center; align-content: start; gap: 0.4rem; margin: 0; padding: 0.75rem 0.5rem; border: 1px solid var(--border); border-radius: var(--radius); text-align: center; cursor: pointer }
.scale label:hover { border-color: var(--ring) }
.scale label:has(:checked) { border-color: var(--primary); background: var(--selected); box-shadow: 0 0 0 1px var(--primary) }
.scale input { position: absolute; inset: 0.5rem auto auto 0.5rem; margin: 0 }
.scale small { display: block; color: var(--muted-foreground) }

@media (width < 48rem) {
  .scale { grid-template-columns: 1fr }
  .scale label { grid-template-columns: auto auto 1fr; align-items: center; justify-items: start; padding: 0.5rem; text-align: start }
  .scale input { position: static }
}
