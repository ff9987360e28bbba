.review { display: grid; gap: 0.75rem }
.review > header { display: flex; flex-wrap: wrap; align-items: center; gap: 0.25rem 0.75rem; margin: 0 }
.end { margin-inline-start: auto }
.reply { display: grid; gap: 0.25rem; padding: 0.75rem 1rem; border-radius: var(--radius); background: var(--sidebar) }
.reply > header { display: flex; align-items: center; gap: 0.5rem; color: var(--muted-foreground) }
.start { justify-self: start }
