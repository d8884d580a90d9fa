@import "stet/look";

@palette { color: #b23a2e; gray: warm }

:root {
  --font-heading: "Iowan Old Style", "Palatino Linotype", Palatino, Georgia, "Liberation Serif", serif;
  --font-size: 16px;
  --radius: 10px;

  --wall: light-dark(#fbf6ec, #1f1a17);
  --enamel: #b23a2e;
  --cream: #fff8ea;
  --paper: light-dark(#ecd9b4, #d9c49c);
  --pencil: #4a3423;

  /* A scrollbar that came and went would change the size of the slices between screens. */
  overflow-y: scroll;
}

html, body { background: var(--wall) }

h1, h2, h3 { font-family: var(--font-heading); letter-spacing: -0.01em }

/* The awning is a row of stripes, with a half circle cut to the shape of each one's end. */
.awning {
  height: 34px;
  background: repeating-linear-gradient(90deg, var(--enamel) 0 40px, #f3e3c6 40px 80px);
  mask:
    linear-gradient(#000, #000) top / 100% 18px no-repeat,
    radial-gradient(20px 16px at 50% 0, #000 96%, transparent) 0 17px / 40px 17px repeat-x;
}

.shop {
  display: grid;
  grid-template-columns: minmax(0, 1fr);
  gap: 14px;
  max-width: 1120px;
  margin: 0 auto;
  padding: 10px 20px 32px;
}

.sign { display: flex; align-items: baseline; gap: 14px }
.sign h1 { font-size: 1.9rem; font-style: italic; color: var(--primary-text); white-space: nowrap }

@media (max-width: 820px) {
  .shop { padding: 6px 12px 24px; gap: 10px }
  .sign h1 { font-size: 1.5rem }
}
