.notes p { margin: 0 }
.notes small { white-space: normal }
