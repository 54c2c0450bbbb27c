@import "stet/look";
@import "./layout.css";

@palette { color: #3f7d6b }

@font-face {
  font-family: Chalk;
  src: url(./chalk.ttf);
}

/* A blackboard is dark whatever the device prefers. */
:root {
  color-scheme: dark;
  --board: #21332f;
  --white: #f6f3e9;
  --dim: #b4c4bc;
  --pink: #ffb3d1;
  --red: #ff9484;
  --orange: #ffb866;
  --yellow: #f9e48c;
  --green: #a9e39a;
  --blue: #97d5f7;
  --lilac: #d3bdff;

  --background: var(--board);
  --foreground: var(--white);
  --muted-foreground: var(--dim);
  --ring: var(--yellow);
  --font-sans: Chalk, "Chalkboard SE", "Segoe Print", sans-serif;
  --font-heading: var(--font-sans);
  --font-size: 1.125rem;
  --hand-drawn: 14px 5px 12px 6px / 6px 13px 5px 14px;
}

/* The pale patches are where the board has been wiped. */
body {
  font-synthesis: none;
  background:
    radial-gradient(45% 22% at 22% 30%, #ffffff0b, transparent),
    radial-gradient(35% 30% at 78% 48%, #ffffff09, transparent),
    radial-gradient(50% 14% at 45% 88%, #ffffff08, transparent),
    var(--board);
}

.chalked {
  padding: 0.3em 0.9em;
  border: 2px solid;
  border-radius: var(--hand-drawn);
  background: none;
  color: var(--white);
  font-size: 1em;
}

.chalked.main { color: var(--yellow); background: #f9e48c1c }
.chalked.quiet { padding-inline: 0.45em; border-color: transparent; box-shadow: none }
.chalked:hover:not([aria-disabled="true"]) { background: #ffffff22 }

/* Every drawing is made with these. The mask lets the board show through, as chalk does. */
.chalk {
  fill: none;
  stroke: currentColor;
  stroke-width: 2.8;
  stroke-linecap: round;
  stroke-linejoin: round;
}

.chalk, h1 { mask-image: url(./grain.svg) }

.chalk text {
  fill: currentColor;
  stroke: none;
  font-size: var(--lettering, 21px);
  text-anchor: middle;
}

.shaded { fill: color-mix(in srgb, currentColor 32%, var(--board)) }
.solid { fill: color-mix(in srgb, currentColor 78%, var(--board)) }
.blank { fill: var(--board) }
.fine { stroke-width: 1.7 }
.faint { opacity: 0.35 }

.white { color: var(--white) }
.pink { color: var(--pink) }
.red { color: var(--red) }
.orange { color: var(--orange) }
.yellow { color: var(--yellow) }
.green { color: var(--green) }
.blue { color: var(--blue) }
.lilac { color: var(--lilac) }

/* A high-contrast theme doesn't reach into drawings, so they're given its ink and its ground. */
@media (forced-colors: active) {
  :root {
    --board: Canvas;
    --white: CanvasText;
    --dim: CanvasText;
    --pink: CanvasText;
    --red: CanvasText;
    --orange: CanvasText;
    --yellow: CanvasText;
    --green: CanvasText;
    --blue: CanvasText;
    --lilac: CanvasText;
    --ring: Highlight;
  }

  .chalk, h1 { mask-image: none }
  .chalk text { opacity: 1 }
  .chalked.main { border-width: 5px }
}

@media (prefers-reduced-motion: reduce) {
  * { animation: none !important; transition: none !important }
}
