.feed-row { display: grid; grid-template-columns: 15rem minmax(0, 1fr); gap: 0.5rem 1.5rem; align-items: start }
.feed-row > div { padding-top: 1rem }
.feed-row h2 { margin-bottom: 0.25rem; font-size: 1.1rem }
.feed-row p { margin: 0; font-size: 0.9rem }
.badge { margin-top: 0.5rem }

@media (width < 60rem) {
  .feed-row { grid-template-columns: minmax(0, 1fr) }
}
