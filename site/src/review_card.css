.review { display: grid; gap: 0.75rem }
.review > header { display: flex; flex-wrap: wrap; align-items: center; gap: 0.25rem 0.75rem }
.end { margin-inline-start: auto }
