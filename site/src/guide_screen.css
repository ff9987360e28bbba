.columns { --gap: 1rem; align-items: stretch }
.card { --gap: 0.75rem; align-content: start }
.score { display: flex; align-items: center; gap: 0.75rem; line-height: 1.3 }
