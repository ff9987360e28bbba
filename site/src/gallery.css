.photos { display: flex; flex-wrap: wrap; gap: 0.5rem; margin: 0; padding: 0; list-style: none }
.photos li { position: relative; margin: 0 }
.photos img { display: block; width: 9rem; height: 6.75rem; border-radius: var(--radius); object-fit: cover }
.remove { position: absolute; inset: 0.25rem 0.25rem auto auto }
.lightbox[open] { display: grid; grid-template-rows: minmax(0, 1fr) auto; gap: 0.75rem; width: min(64rem, 96vw); max-width: none; height: 90dvh }
.lightbox > button { justify-self: end }
