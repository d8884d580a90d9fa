.closing {
  display: grid;
  grid-template-columns: minmax(0, 1fr) 350px;
  align-items: start;
  gap: 20px 32px;
}

.overview { display: grid; grid-template-columns: minmax(0, 1fr); gap: 14px; padding: 22px 24px }
.overview h2 { font-size: 1.75rem; line-height: 1.15 }

.overview :global(:is(tr, th, td)) { background: var(--sheet) }
.legend { font-size: 0.85rem; text-align: center }

.till { display: grid; gap: 18px; filter: drop-shadow(0 1px 1px #3a220a44) }
.till .actions { grid-area: auto }

/* The mask tears the slip's bottom edge into teeth. */
.slip {
  padding: 24px 16px 32px;
  background: #fffefa;
  color: #2b2420;
  font: 0.92rem/1.6 ui-monospace, Menlo, Consolas, "Liberation Mono", monospace;
  text-align: center;
  mask: conic-gradient(from -45deg at bottom, transparent, #000 1deg 89deg, transparent 90deg) 50% / 15px 100%;
}

.slip h3 {
  font: inherit;
  font-size: 1.15rem;
  font-weight: 700;
  letter-spacing: 0.1em;
  text-transform: uppercase;
}

.slip dl, .slip > p:last-child {
  display: block;
  margin: 12px 0 0;
  padding-top: 12px;
  border-top: 1px dashed #8c8178;
}

/* A colon and a wide gap keep a setting's number from running into its thickness. An amount that
   doesn't fit beside its item goes whole onto the next line. */
.slip dl div { display: flex; flex-wrap: wrap; gap: 0 3ch }
.slip dt::after { content: ":" }
.slip dt, .slip dd { margin: 0; color: inherit; font: inherit }
.slip dd { margin-left: auto; font-weight: 700 }

/* Beside the slip, a chart of all eight rounds needs the gutter's room for its labels. */
@media (max-width: 900px) {
  .closing { column-gap: 12px }
}

@media (max-width: 820px) {
  .closing { grid-template-columns: minmax(0, 1fr) }
  .overview { padding: 16px 12px; font-size: 0.9rem }
  .overview :global(:is(th, td)) { padding-inline: 3px; font-size: 0.82rem }
  .overview h2 { font-size: 1.4rem }
}
