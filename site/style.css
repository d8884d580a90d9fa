/* This sheet has three sections: the parts of the page, the smaller sizes that they take in a small
   window, and the layouts, which place them and size the paper. */
@import "stet/look";

@palette { color: #b23a2e; gray: warm }

:root {
  --font-heading: "Iowan Old Style", "Palatino Linotype", Palatino, Georgia, "Liberation Serif", serif;
  --font-size: 16px;
  --radius: 10px;

  --wall: light-dark(#fbf6ec, #1f1a17);
  --enamel: #b23a2e;
  --right: #2f7d4f;
  --sheet: light-dark(#fff, #2a2320);
  --faint: light-dark(#ebe3d6, #463c36);
  --cream: #fff8ea;
  --paper: light-dark(#ecd9b4, #d9c49c);
  --pencil: #4a3423;

  /* A scrollbar that came and went would change the size of the slices between screens. */
  overflow-y: scroll;
}

/* ---- The parts ---- */

html, body { background: var(--wall) }

h1, h2, h3, p, figure { margin: 0 }
h1, h2, h3 { font-family: var(--font-heading); letter-spacing: -0.01em }

/* The awning is a row of stripes, with a half circle cut to the shape of each one's end. */
.awning {
  height: 34px;
  background: repeating-linear-gradient(90deg, var(--enamel) 0 40px, #f3e3c6 40px 80px);
  mask:
    linear-gradient(#000, #000) top / 100% 18px no-repeat,
    radial-gradient(20px 16px at 50% 0, #000 96%, transparent) 0 17px / 40px 17px repeat-x;
}

.shop {
  display: grid;
  grid-template-columns: minmax(0, 1fr);
  gap: 14px;
  max-width: 1120px;
  margin: 0 auto;
  padding: 10px 20px 32px;
}

.sign { display: flex; align-items: baseline; gap: 14px }
.sign h1 { font-size: 1.9rem; font-style: italic; color: var(--primary-text); white-space: nowrap }

/* The stages hang from a rail, like order tickets. */
.tickets {
  gap: 8px;
  padding: 0 8px 8px;
  border: 0;
  border-top: 6px solid light-dark(#b9bfc5, #596068);
  border-radius: 3px;
  box-shadow: none;
  overflow-x: auto;
}

.tickets [role=tab] {
  flex: 1 0 auto;
  gap: 5px;
  justify-content: center;
  height: 38px;
  margin: 0;
  padding: 0 12px;
  border: 0;
  border-radius: 0 0 6px 6px;
  background: light-dark(#fff, #332b26);
  box-shadow: 0 1px 3px #3a220a44;
}

.tickets [role=tab][aria-selected=true] { background: var(--enamel); color: var(--cream) }
.tickets .done { color: light-dark(var(--right), #7fd6a2) }
.tickets [aria-selected=true] .done { color: inherit }
.tickets [role=tab]:disabled { background: none; opacity: 0.6 }

/* A station is a screen with the paper or a table of confusions on its stage. */
.station {
  display: grid;
  grid-template: "stage words" auto "stage actions" 1fr "stage machine" auto / minmax(0, 1fr) 330px;
  gap: 16px 32px;
}

.stage {
  grid-area: stage;
  display: grid;
  gap: 8px;
  align-content: start;
  width: 100%;
  justify-self: center;
}

.words { grid-area: words; display: grid; gap: 10px; align-content: start }
.actions { grid-area: actions; display: flex; flex-wrap: wrap; gap: 10px; align-content: start }
.machine { grid-area: machine }

.actions button { height: 46px; padding: 0 18px }
.actions .primary { flex: 1 0 auto; font-size: 1.05rem }
.actions .refit { flex: 1 1 auto; padding: 0 8px; line-height: 1.15; white-space: normal }

/* A heading takes the focus only so that a screen reader starts there. */
#heading { outline: none; scroll-margin-top: 200px }

.words h2 { font-size: 1.75rem; line-height: 1.15 }

.eyebrow {
  color: var(--primary-text);
  font-size: 0.75rem;
  font-weight: 700;
  letter-spacing: 0.12em;
  text-transform: uppercase;
}

.caption {
  display: flex;
  gap: 10px;
  align-items: center;
  justify-content: center;
  min-height: 32px;
  text-align: center;
}

/* Both lines fit in one caption's height, so that the keys stay put when a sample is cut. */
.caption.two-lines { flex-direction: column; gap: 0; font-size: 0.875rem; line-height: 1rem }

.sheet {
  padding: 18px 20px;
  border-radius: 6px;
  background: var(--sheet);
  box-shadow: 0 1px 2px #3a220a33, 0 10px 24px -10px #3a220a55;
}

.locked { display: grid; justify-items: center; gap: 12px; padding: 48px 20px; text-align: center }
.locked h2 { font-size: 1.5rem }
.locked .picture { width: min(280px, 100%) }
.locked .actions { grid-area: auto }

.finding { padding: 10px 12px; border-radius: 6px; background: light-dark(#f3e6cb, #382f27) }

.closable { display: flex; gap: 8px; align-items: center; justify-content: space-between }
.closable button { flex: none }

.groups { display: flex; flex-wrap: wrap; gap: 6px; margin: 2px 0; padding: 0; list-style: none }

.groups li {
  display: grid;
  margin: 0;
  padding: 4px 9px;
  border: 2px solid var(--foreground);
  border-radius: 7px;
  line-height: 1.25;
  text-align: center;
}

.keypad { display: flex; gap: 8px; padding: 0 calc(2.5% + 4px) }
.keypad.two { justify-self: center; width: min(100%, 300px) }

.key {
  flex: 1 1 0;
  flex-direction: column;
  gap: 2px;
  min-width: 0;
  height: 60px;
  padding: 0;
  border: 1px solid light-dark(#cdbb9c, #5d4f44);
  background: light-dark(#fff, #332b26);
  box-shadow: 0 3px 0 light-dark(#cdbb9c, #0d0a08);
  font-size: 1.5rem;
  font-weight: 700;
  line-height: 1.1;
  touch-action: manipulation;
}

.key:hover { border-color: var(--enamel) }
.key:active { translate: 0 2px; box-shadow: none }
.key:is(.lit, .right, .wrong) { border-color: transparent; color: #fff }
.key.lit { background: light-dark(var(--pencil), #8a6238) }
.key.right { background: var(--right) }
.key.wrong { background: var(--enamel); text-decoration: line-through }

.marks { display: flex; flex-wrap: wrap; gap: 6px }

.marks span {
  width: 21px;
  aspect-ratio: 1;
  border: 2px solid light-dark(#d8c9ad, #5d4f44);
  border-radius: 50%;
}

.marks .hit { background: var(--right); border-color: transparent }
.marks .miss { border: 4px solid var(--destructive) }

/* In the warm-up or a block, a toast that's left over from the receipt keeps clear of the keys. */
.toasts.clear-of-keys { --toasts-inset: 12px 12px auto auto }

/* ---- Smaller sizes ----

   A window is narrow up to 820px wide. It's short up to 560px high, or up to 660px if it's narrow.
   From here on, two media blocks that can both apply never set one selector's property twice. */

/* Narrow or short. */
@media (width <= 820px), (height <= 560px) {
  .machine { display: none }
  .tickets { gap: 4px; padding: 0 2px 4px }
  .tickets [role=tab] { gap: 2px; min-height: 0; padding: 0 2px; font-size: 0.8rem }
  .keypad { gap: 3px; padding: 0 }
  .marks { gap: 4px }
  .marks span { width: 14px }
}

/* Narrow. A station has room for just one column. */
@media (width <= 820px) {
  .sign h1 { font-size: 1.5rem }
  .station { grid-template: "words" "stage" "actions" / minmax(0, 1fr); gap: 14px }
  .sheet { padding: 12px 10px 14px 6px }
}

/* Short. It gives up the trimmings to leave the paper some room. */
@media (height <= 560px), (width <= 820px) and (height <= 660px) {
  .awning { display: none }

  /* The title is left for screen readers. */
  .sign { position: absolute; clip-path: inset(50%) }
  .shop { gap: 4px }
  .shop > .alert { padding: 6px 8px; font-size: 0.8rem; line-height: 1.3 }

  .station:has(.paper) { gap: 8px }
  .stage:has(.paper) { gap: 2px }
  .key { height: 48px; font-size: 1.3rem }
  .words { gap: 5px; font-size: 0.85rem; line-height: 1.3 }
  .words h2 { font-size: 1.2rem }
}

/* ---- The layouts ----

   Every window has exactly one of these.

     Wide       over 820px wide and over 560px high
     Sideways   at least 540px wide, and up to 560px high
     Upright    any other, all of which are narrow

   The paper is as wide as its layout's --paper-width, or as its column if that's less. Each width
   is what fits the window's height, after three amounts are taken off: what's above the paper, the
   prompt and keys below it, and some to spare. The first is for the warm-up, which has more words
   than a block. It goes by the window alone, so that a thickness is one size on every screen. */

:root {
  --paper-shape: 12 / 7;

  /* Above it are the awning, the title and the tickets. */
  --wide-paper: max(480px, (100svh - 158px - 108px - 24px) * var(--paper-shape));
}

.stage .paper { justify-self: center; max-width: var(--paper-width) }

/* In the other layouts too, that's wide enough for the keys or a table of confusions. */
.stage { max-width: var(--wide-paper) }

/* Wide: a station keeps its two columns, with the words, the buttons and the slicer at the right. */
@media (width > 820px) and (height > 560px) {
  :root { --paper-width: var(--wide-paper) }

  /* The tickets close up to stay in one row. */
  @media (width <= 1080px) {
    .tickets { gap: 5px }
    .tickets [role=tab] { gap: 3px; padding: 0 4px; font-size: 0.85rem }
  }
}

/* Upright: the words are above the paper, and the tickets are in two rows. */
@media (width < 540px), (width <= 820px) and (height > 560px) {
  .tickets { display: grid; grid-template-columns: repeat(4, auto) }
  .tickets [role=tab] { height: 36px }

  /* The tickets are closed during a block, and the keys need their room. */
  .tickets:has(:disabled) { display: none }

  @media (height > 660px) {
    /* Above it are the awning, the title, the tickets and the words. */
    :root { --paper-width: max(300px, (100svh - 332px - 108px - 30px) * var(--paper-shape)) }
    .awning { margin-top: -12px }
    .shop { padding: 2px 12px 24px; gap: 8px }
    .words { gap: 7px; font-size: 0.9rem; line-height: 1.4 }
    .words h2 { font-size: 1.4rem }
  }

  @media (height <= 660px) {
    /* Above it are the tickets and the words. */
    :root { --paper-width: max(300px, (100svh - 246px - 84px - 40px) * var(--paper-shape)) }
    .shop { padding: 6px 12px }
  }
}

/* Sideways: the paper, the prompt and the keys are pinned at the left. Everything else goes beside
   them, so neither a warning nor a scroll can push them out of view. A screen with no paper has the
   whole width. */
@media (width >= 540px) and (height <= 560px) {
  :root {
    --tickets-height: 44px;
    --pinned-width: 60vw;
    --paper-width: calc((100svh - var(--tickets-height) - 84px - 8px) * var(--paper-shape));
    scroll-padding-top: var(--tickets-height);
  }

  .shop { max-width: none; padding: 0 12px 6px }
  .tickets { border-top-width: 4px }
  .tickets [role=tab] { height: 32px }

  .shop:has(.paper) .tickets { position: sticky; top: 0; z-index: 1; background: var(--wall) }
  .shop:has(.paper) > :is(.alert, main) { margin-left: calc(var(--pinned-width) + 12px) }
  .station:has(.paper) { grid-template: "words" "actions" / minmax(0, 1fr) }

  .stage:has(.paper) {
    position: fixed;
    top: var(--tickets-height);
    left: 12px;
    justify-self: start;
    width: var(--pinned-width);
    max-width: none;
  }

  .toasts { --toasts-inset: auto 12px 12px auto; max-width: calc(100vw - var(--pinned-width) - 48px) }
  .toasts.clear-of-keys { --toasts-inset: var(--tickets-height) 12px auto auto }
  .words .segmented button { padding: 0 }
  .actions .refit { font-size: 0.85rem }
}
