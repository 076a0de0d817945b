@import "stet/look";

@palette { color: #2b5573; gray: warm }

:root {
  --font-heading: "Iowan Old Style", "Palatino Linotype", Palatino, Georgia, "Liberation Serif", serif;
  --radius: 0.5rem;
  --background: light-dark(#faf6ee, #1b1a18);
  --sidebar: light-dark(#f2ebdd, #161513);
  --card: light-dark(#fffdf9, #232220);
  --secondary: light-dark(#f1eadb, #302e2a);
  --border: light-dark(#e3dac8, #393631);

  /* These are named for the plants that dye them. */
  --madder: #b9493a;
  --moss: #4f7a4a;
  --gorse: #e3b04b;
}

h1 { font-size: 2rem; }
h2 { font-size: 1.3rem; }
.brand { font-family: var(--font-heading); font-size: 1.15rem; }
h1, h2, h3 { font-family: var(--font-heading); }

.shell > main {
  position: relative;
  max-width: none;
  padding-block: 5.75rem 4rem;
  padding-inline: max(clamp(1rem, 3vw, 2.5rem), 50% - 42rem);
}

main.flow section { border-top: 1px solid var(--border); }

.eyebrow { color: var(--muted-foreground); font-size: 0.8125rem; }

.cards {
  display: grid;
  grid-template-columns: repeat(auto-fill, minmax(min(21rem, 100%), 1fr));
  gap: 1rem;
  padding: 0;
  list-style: none;
}

.cards > li { position: relative; margin: 0; }
.cards h2 { margin: 0; font-size: 1.15rem; }
.cards .badges { margin-top: auto; }
.cards .withdrawn { border-style: dashed; background: none; }

/* A link that makes the whole of its card clickable. */
.cover { color: inherit; text-decoration: none; }
.cover::after { content: ""; position: absolute; inset: 0; }
.card:has(.cover):hover { border-color: var(--input); }

nav .count {
  margin-inline-start: auto;
  padding: 0 0.45rem;
  border-radius: 1rem;
  color: white;
  background: var(--madder);
  font-size: 0.75rem;
  font-weight: 600;
  line-height: 1.25rem;
}

/* A form's buttons, and whatever is wrong with it, stay in view while its fields scroll. */
.form-dialog {
  width: min(40rem, 100% - 1.5rem);
  max-width: none;
  padding-bottom: 0;
  scroll-padding-bottom: 6rem;
}

.form-dialog:has(.totals) { scroll-padding-bottom: 9rem; }

.form-dialog footer {
  position: sticky;
  bottom: 0;
  flex-wrap: wrap;
  padding-block: 0.75rem 1.25rem;
  background: var(--popover);
}

.form-dialog footer .alert { flex-basis: 100%; margin: 0; }
.form-dialog textarea { min-height: 2.25rem; }

.pair {
  display: grid;
  grid-template-columns: repeat(auto-fit, minmax(min(13rem, 100%), 1fr));
  gap: 0.9rem;
  align-items: start;
}

.ticks { display: flex; flex-wrap: wrap; align-items: center; gap: 0.4rem 1.1rem; }
.ticks > label { width: auto; margin: 0; }
.field { display: grid; gap: 0.375rem; }
.form-dialog legend { font-weight: 600; }
.form-dialog legend small { font-weight: normal; }

@media (min-width: 48.01rem) {
  .shell nav a[aria-current] { background: var(--card); }
}

/* On a phone the nav is a row of icons, and a count sits on its icon's corner. */
@media (max-width: 48rem) {
  .shell nav a { position: relative; }

  nav .count {
    position: absolute;
    top: 0.1rem;
    inset-inline-start: 55%;
    padding: 0 0.3rem;
    font-size: 0.6875rem;
    line-height: 1rem;
  }
}

/* A dialog only covers the screen behind it, which would still be printed as blank sheets. */
@media print {
  .shell > main:has(dialog[open]) { height: 0; min-height: 0; padding: 0; overflow: hidden; }
}
