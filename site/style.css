@import "stet/look";

/* Bookcloth red on warm paper. The build works out the other colors from this one. */
@palette { color: #8f2d3c; gray: warm }

:root {
  --background: light-dark(#fdfaf4, #171412);
  --font-heading: "Iowan Old Style", "Palatino Linotype", Palatino, Georgia, "Liberation Serif", serif;
  --font-size: 15px;
}

h2, h3 { font-family: var(--font-heading) }
h1 { font-size: clamp(1.75rem, 5vw, 2.4rem) }
h2 { font-size: 1.4rem }
h3 { font-size: 1.2rem }
blockquote { padding-inline-start: 0.75rem; border-inline-start: 2px solid var(--border); white-space: pre-line }
main, dialog { overflow-wrap: anywhere }

.with-sidebar { display: grid; grid-template-columns: minmax(0, 1fr); gap: 2rem; align-items: start }
@media (min-width: 60rem) { .with-sidebar { grid-template-columns: minmax(0, 1fr) 19rem } }

.field-pair { display: grid; grid-template-columns: repeat(auto-fit, minmax(12rem, 1fr)); gap: 1rem }

/* A clothbound book, with the crease of its hinge near the spine. White text is legible on each cloth. */
.cover {
  border-radius: 2px 6px 6px 2px;
  background:
    linear-gradient(90deg, #0003, #fff2 4px, #0003 7px, transparent 10px),
    linear-gradient(160deg, #ffffff14, #0002),
    var(--cloth);
  box-shadow: 0 2px 5px #0003;
  color: white;
  print-color-adjust: exact;
}

.cloth-0 { --cloth: #8f2d3c }
.cloth-1 { --cloth: #27527a }
.cloth-2 { --cloth: #2f6247 }
.cloth-3 { --cloth: #86590f }
.cloth-4 { --cloth: #603f78 }
.cloth-5 { --cloth: #1b6068 }
.cloth-6 { --cloth: #9b4524 }
.cloth-7 { --cloth: #414a63 }

.sign-in { width: 100%; max-width: 24rem; margin-inline: auto }
.signed-out { visibility: hidden }
.sign-in-again { width: 26rem; border: 0; background: none; box-shadow: none }
.sign-in-again[open] { display: grid; gap: 1rem }
.sign-in-again > .row { order: -1 }
.sign-in-again::backdrop { background: var(--background) }
fieldset[name=code] { display: contents }
