.repair { font-weight: 600 }
.worst { display: flex; align-items: center; gap: 0.6rem; text-align: start }

/* The dialogs would otherwise take their cell's alignment. */
.choices { margin-block: 0.25rem; text-align: start; white-space: normal }
