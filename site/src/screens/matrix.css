.matrix {
  display: grid;
  grid-template: ". called" auto "cut table" auto "legend legend" auto / auto minmax(0, 460px);
  justify-content: center;
  gap: 0 2px;
}

.axis { color: var(--muted-foreground); font-size: 0.85rem; text-align: center }
.called { grid-area: called; padding-left: 28px }
.cut { grid-area: cut; writing-mode: vertical-rl; rotate: 180deg }

table {
  grid-area: table;
  display: table;
  width: 100%;
  table-layout: fixed;
  border-collapse: separate;
  border-spacing: 0;
  overflow: visible;
}

th, td {
  height: auto;
  padding: 0;
  border: 0;
  background: none;
  text-align: center;
  vertical-align: middle;
}

th { color: var(--foreground); font-size: 1rem; font-weight: 700 }
thead td { width: 28px; height: 28px }

tbody td { position: relative; box-shadow: inset 0 0 0 0.5px var(--faint) }
tbody td::before { content: ""; display: block; padding-top: 100% }
tbody td.diagonal { background: color-mix(in srgb, var(--right) 9%, transparent) }

.count, .swatch { --tone: #c8642a }
.diagonal .count, .swatch.right { --tone: var(--right) }

.count {
  position: absolute;
  inset: 0;
  display: grid;
  place-items: center;
  margin: auto;
  width: var(--size);
  height: var(--size);
  border-radius: 50%;
  background: color-mix(in srgb, var(--tone) 85%, #000);
  color: #fff;
  font-size: 0.9rem;
  font-weight: 700;
  line-height: 1;
}

/* A dot's area is in proportion to its count. */
.count-1 { --size: 44%; font-size: 0.75rem }
.count-2 { --size: 62% }
.count-3 { --size: 76% }
.count-4 { --size: 88% }

.box {
  position: absolute;
  z-index: 1;
  top: 0;
  left: 0;
  border-radius: 7px;
  outline: 2.5px solid var(--foreground);
  outline-offset: -1px;
  pointer-events: none;
}

figcaption {
  grid-area: legend;
  display: flex;
  flex-wrap: wrap;
  justify-content: center;
  gap: 4px 18px;
  margin-top: 14px;
  font-size: 0.85rem;
}

figcaption span { display: flex; align-items: center; gap: 6px }

.swatch {
  width: 13px;
  height: 13px;
  border-radius: 50%;
  background: color-mix(in srgb, var(--tone) 85%, #000);
}

.swatch.outline { border: 2px solid var(--foreground); border-radius: 3px; background: none }
