.dials { display: grid; grid-template-columns: minmax(0, 1fr); gap: 8px; margin-top: 20px }
.dials :global(:is(tr, th, td)) { background: var(--sheet) }
