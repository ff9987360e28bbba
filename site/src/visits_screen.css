small.urgent { color: var(--destructive); font-weight: 600 }
