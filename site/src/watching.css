.notes p { margin: 0 }
