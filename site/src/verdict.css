.verdict { display: grid; gap: 0.6rem; align-content: start }
p { margin: 0; color: var(--dim) }
h2 { margin: 0; font-size: 1.25em; letter-spacing: 0 }
