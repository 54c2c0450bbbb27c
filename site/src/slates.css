.slate {
  width: min(58rem, 100vw - 1rem);
  max-width: none;
  border: 6px solid #8a6642;
  border-radius: 6px;
  background: var(--board);
  color: var(--white);
}

.top { display: flex; align-items: center; justify-content: space-between }

/* The list of weddings may open far down, so its Close button comes along. */
.slate:has(.weddings) { padding-top: 0; scroll-padding-top: 5rem }
.slate:has(.weddings) .top { position: sticky; top: 0; z-index: 1; padding-block: 0.6rem; background: var(--board) }

h2 { margin: 0; font-size: 1.6em; letter-spacing: 0 }
p { margin: 0.8rem 0; color: var(--dim) }

.weddings {
  display: grid;
  grid-template-columns: repeat(auto-fill, minmax(min(10rem, 45%), 1fr));
  gap: 0.5rem;
}

.weddings button { flex-direction: column; gap: 0; height: auto; padding-inline: 0.2em; font-size: 0.9em }
.weddings button:not(.main) { border-color: #ffffff30 }
.weddings .landed, .landed small { color: var(--green) }
small { color: var(--dim) }

.album {
  display: grid;
  grid-template-columns: repeat(auto-fit, min(14rem, 44%));
  justify-content: center;
  gap: 1.4rem min(2.4rem, 6%);
}

.album > :nth-child(odd) { rotate: -2deg }
.album > :nth-child(even) { rotate: 1.5deg }

.missing {
  display: grid;
  place-content: center;
  aspect-ratio: 6 / 7;
  border: 2px dashed #ffffff40;
  color: var(--dim);
  text-align: center;
}
