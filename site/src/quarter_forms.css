/* Laid out as a label that holds its field is. */
.quarter { display: grid; align-content: start }
.quarter > label { margin-bottom: calc(var(--spacing) * 1.5) }

/* A long name wraps, so that the list doesn't have to be scrolled sideways. */
.quarter bdi { min-width: 0; overflow-wrap: anywhere; white-space: normal }
