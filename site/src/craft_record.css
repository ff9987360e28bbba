.record { --chart-height: 13rem; display: grid; grid-template-columns: minmax(0, 2fr) minmax(0, 1fr); gap: 1rem 2rem; align-items: start }

@media (width < 64rem) {
  .record { grid-template-columns: minmax(0, 1fr) }
}
