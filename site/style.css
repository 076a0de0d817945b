@import "stet/look";

@palette { color: #2b5573; gray: warm }

:root {
  --font-heading: "Iowan Old Style", "Palatino Linotype", Palatino, Georgia, "Liberation Serif", serif;
  --radius: 0.5rem;
  --background: light-dark(#faf6ee, #1b1a18);
  --sidebar: light-dark(#f2ebdd, #161513);
  --card: light-dark(#fffdf9, #232220);
  --border: light-dark(#e3dac8, #393631);

  /* These are named for the plants that dye them. */
  --madder: #b9493a;
  --moss: #4f7a4a;
  --gorse: #e3b04b;
}

h1 { font-size: 2rem; }
h2 { font-size: 1.3rem; }
.brand { font-family: var(--font-heading); font-size: 1.15rem; }
