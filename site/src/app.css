/* The page's grid, and all that differs from one layout to another, is in site/layout.css. */
main { overflow-x: clip; background: none; outline: none }

header, .ledge {
  display: flex;
  flex-wrap: wrap;
  align-items: center;
  justify-content: space-between;
  gap: 0.25rem 1rem;
}

h1 { margin: 0; letter-spacing: 0; rotate: -1deg }

.row { --gap: 0.2rem }
.ledge { min-height: 2.8rem }

.ledge p {
  container-type: inline-size;
  display: grid;
  align-content: center;
  margin: 0;
  color: var(--yellow);
  line-height: 1.15;
}
