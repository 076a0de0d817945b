.knitting { display: block; background: color-mix(in srgb, var(--ground) 72%, black); }
.swatch { width: 100%; height: 6.5rem; }

.band {
  position: absolute;
  inset: 0 0 auto;
  width: 100%;
  height: 60px;
  margin: 0;
  --ground: #22384a;
  --a: #efe6d2;
  --b: #b9493a;
  --c: #d9a441;
}

.colorway-0 { --ground: #2b4a63; --a: #f1e9d7; --b: #b9493a; --c: #dfab48; }
.colorway-1 { --ground: #e9dfc9; --a: #41603f; --b: #7a5238; --c: #b9493a; }
.colorway-2 { --ground: #ebe3d3; --a: #6f5442; --b: #99a3a6; --c: #cf9c5a; }
.colorway-3 { --ground: #5d3a55; --a: #f1e9d7; --b: #8fb0a9; --c: #dfab48; }

path { fill: none; stroke-width: 4; stroke-linecap: round; }
.yarn-ground { stroke: var(--ground); }
.yarn-a { stroke: var(--a); }
.yarn-b { stroke: var(--b); }
.yarn-c { stroke: var(--c); }
