@import "stet/look";

/* Bookcloth red on warm paper. The build works out the other colors from this one. */
@palette { color: #8f2d3c; gray: warm }

:root {
  --background: light-dark(#fdfaf4, #171412);
  --font-heading: "Iowan Old Style", "Palatino Linotype", Palatino, Georgia, "Liberation Serif", serif;
  --font-size: 15px;
}

h2, h3 { font-family: var(--font-heading) }
h1 { font-size: clamp(1.75rem, 5vw, 2.4rem) }
h2 { font-size: 1.4rem }
h3 { font-size: 1.2rem }
main, dialog { overflow-wrap: anywhere }

.with-sidebar { display: grid; grid-template-columns: minmax(0, 1fr); gap: 2rem; align-items: start }
@media (min-width: 60rem) { .with-sidebar { grid-template-columns: minmax(0, 1fr) 19rem } }

.field-pair { display: grid; grid-template-columns: repeat(auto-fit, minmax(9rem, 1fr)); gap: 1rem }

.sign-in { width: 100%; max-width: 24rem; margin-inline: auto }
.signed-out { visibility: hidden }
.sign-in-again { width: 26rem; border: 0; background: none; box-shadow: none }
.sign-in-again[open] { display: grid; gap: 1rem }
.sign-in-again > .row { order: -1 }
.sign-in-again::backdrop { background: var(--background) }
fieldset[name=code] { display: contents }
