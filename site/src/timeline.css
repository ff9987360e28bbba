.timeline { max-width: 58rem; padding: 0; list-style: none }
.timeline > li { --star-size: 3rem; position: relative; display: grid; grid-template-columns: auto minmax(0, 1fr); gap: 1rem; padding-bottom: 1.75rem }
.timeline > li > div { --star-size: 2.2rem; --gap: 0.75rem }

/* The thread from each star down to the next. */
.timeline > li:not(:last-child)::before { content: ""; position: absolute; inset: calc(var(--star-size) + 4px) auto 4px calc(var(--star-size) / 2 - 1px); border-left: 2px solid var(--border) }

@media (width < 48rem) {
  .timeline > li { --star-size: 2.2rem; gap: 0.5rem }
}
