.segmented { display: flex; flex-wrap: wrap; max-width: 100%; height: auto }
.board { display: grid; grid-template-columns: minmax(0, 5fr) minmax(0, 6fr); gap: 1rem; align-items: start }

@media (width < 72rem) {
  .board { grid-template-columns: minmax(0, 1fr) }
}
