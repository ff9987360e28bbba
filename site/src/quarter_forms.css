/* Laid out as a label that holds its field is. */
.quarter { display: grid; align-content: start }
.quarter > label { margin-bottom: calc(var(--spacing) * 1.5) }
