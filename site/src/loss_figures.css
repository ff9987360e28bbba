.losses { color: var(--muted-foreground); font-size: 0.85rem; font-weight: 400 }
.losses > span { white-space: nowrap }
.some-lost, .loss-mark { color: var(--destructive); font-weight: 700 }
