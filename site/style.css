@import "stet/look";

@palette { color: #b93a22; gray: warm; buttons: ink }

:root {
  --font-size: 14px;
  --radius: 6px;
  --font-heading: "Iowan Old Style", "Palatino Linotype", Palatino, Georgia, "Liberation Serif", serif;

  /* The typesetter uses Times's widths, which all of these share. */
  --font-book: "Times New Roman", Times, "Liberation Serif", Tinos, serif;

  /* The masthead and the strip are always dark, and the pages are always paper. */
  --night: #1c1a18;
  --night-text: #efe8da;
  --night-muted: #a8a092;
  --night-line: #38342f;
  --paper: #fdfaf2;
  --ink: #211d18;
  --pencil: #7b7366;
  --desk: light-dark(#c9c1b1, #2b2825);

  /* Each kind of fault has one color for paper, and a brighter one for the dark. */
  --loose: #c8371d;
  --hyphens: #8a3fc0;
  --river: #1673c4;
  --stranded: #157f5b;
  --loose-bright: #ff6a4a;
  --hyphens-bright: #cf9bff;
  --river-bright: #5cb8ff;
  --stranded-bright: #55d3a2;
}

/* The sample takes a moment to set. */
body:not(:has(.app))::before {
  content: "Setting four hundred pages…";
  display: grid;
  place-items: center;
  height: 100dvh;
  background: var(--night);
  color: var(--night-text);
  font: italic 1.35rem var(--font-heading);
}

.app { display: grid; grid-template: auto auto minmax(0, 1fr) / minmax(0, 1fr); height: 100dvh; }

main { display: grid; grid-template: minmax(0, 1fr) / minmax(0, 1fr) clamp(19rem, 27vw, 26rem); }
.bench { display: grid; grid-template: auto minmax(0, 1fr) / minmax(0, 1fr); }

/* On a narrow screen the page scrolls, with the list under the proofs. */
@media (width < 56rem) {
  /* The sample takes a moment to set. */
body:not(:has(.app))::before {
  content: "Setting four hundred pages…";
  display: grid;
  place-items: center;
  height: 100dvh;
  background: var(--night);
  color: var(--night-text);
  font: italic 1.35rem var(--font-heading);
}

.app { height: auto; }
  main { grid-template: auto minmax(0, 85dvh) / minmax(0, 1fr); }
}

@media (40rem <= width < 56rem) {
  .bench { height: 70vw; }
}

h2 { font: 1.5rem var(--font-heading); letter-spacing: 0; }

/* The color for a kind of fault's name, on the page's own background. */
.loose { --kind-color: light-dark(var(--loose), var(--loose-bright)); }
.hyphens { --kind-color: light-dark(var(--hyphens), var(--hyphens-bright)); }
.river { --kind-color: light-dark(var(--river), var(--river-bright)); }
.stranded { --kind-color: light-dark(var(--stranded), var(--stranded-bright)); }
