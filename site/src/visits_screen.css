small.urgent { color: var(--destructive); font-weight: 600 }
.summary { font-size: 0.85rem; font-weight: 400 }
.summary small { display: inline; font-size: inherit }
