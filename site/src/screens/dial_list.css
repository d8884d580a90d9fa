.dials { display: grid; grid-template-columns: minmax(0, 1fr); gap: 8px; margin-top: 20px }
.dials :global(:is(tr, th, td)) { background: var(--sheet) }

/* A dial's runs are its name, so they wrap and are never cut short. */
.dials :global(td) { white-space: normal }

@media (max-width: 820px) {
  .dials { padding: 12px }
}

/* Beside the paper on a small phone held sideways, a card's labels go above their values. */
@media (min-width: 540px) and (max-width: 780px) and (max-height: 560px) {
  .dials :global(td:is(:nth-child(2), :nth-child(3))) { display: block; padding-inline: 0 }
  .dials :global(td::before) { display: block; position: static; float: none; margin: 0 }
}
