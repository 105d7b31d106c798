@import "stet/look";

@palette { color: #2f6247; gray: warm }

:root {
  --font-heading: "Iowan Old Style", "Palatino Linotype", Palatino, Georgia, serif;
  --paper: light-dark(#f7f3ea, #171614);
}

@media screen {
  html, body { background: var(--paper) }
}

h1 { font-size: 1.9rem }
h2 { font: 700 1.35rem var(--font-heading) }
h3 { font: 700 1.1rem var(--font-heading) }

/* The harder the work, the hotter its color. */
[data-activity="walking"] { --effort: light-dark(#cfe6c6, #33502f); --effort-ink: light-dark(#24491d, #d5edcc) }
[data-activity="flatwork"] { --effort: light-dark(#f5e3a3, #5a4b17); --effort-ink: light-dark(#54420a, #f7e9b5) }
[data-activity="poles"] { --effort: light-dark(#f8c696, #6b3f16); --effort-ink: light-dark(#63330a, #fcdcbc) }
[data-activity="jumping"] { --effort: light-dark(#f2a99c, #762e24); --effort-ink: light-dark(#641a10, #fdd5cd) }

/* An edit can take a horse off a year of days, and the toast lists them all. */
.toast { max-height: 40vh; overflow-y: auto; align-items: safe center }

/* Fields that share a line of a form. */
.pair { display: grid; grid-template-columns: repeat(auto-fit, minmax(8rem, 1fr)); align-items: start; gap: 1rem }

/* Only the yard list prints, so that a stray Ctrl+P can't put riders' weights on paper. */
@media print {
  .screen-only { display: none !important }
}

@media screen {
  .paper-only { display: none }
}
