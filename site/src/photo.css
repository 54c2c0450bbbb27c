figure {
  container-type: inline-size;
  margin: 0;
  padding: 5% 5% 0;
  background: var(--white);
  box-shadow: 0 6px 18px #0007;
}

.print { background: var(--board) }
svg { display: block; width: 100% }

figcaption {
  margin: 0;
  padding: 0.7em 0;
  color: var(--board);
  font-size: 8.5cqw;
  text-align: center;
}

/* The photo has the theme's colors already. Forcing them would blank its caption. */
@media (forced-colors: active) {
  figure { forced-color-adjust: none }
}
