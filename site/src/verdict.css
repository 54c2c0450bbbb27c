.verdict { display: grid; gap: 0.6rem; align-content: start }
p { margin: 0 }
