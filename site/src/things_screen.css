.thing-name { display: grid; white-space: normal; overflow-wrap: anywhere }
.actions { flex-wrap: nowrap; justify-content: end; --gap: 0.25rem }
.edit :global(svg), .always :global(svg) { display: none }

/* Where the table turns into cards, each has two lines: the name, its marks and its buttons, and
   then the place, reach and size. Icons stand in for the words that wouldn't fit. */
@media (width <= 48rem) {
  .things :global(tbody tr:has(.name-cell)) { display: flex; flex-wrap: wrap; align-items: center; gap: 0 0.5rem; padding-block: 0.25rem 0.5rem }
  .things :global(tbody td) { display: block; order: 2; flex: none; min-height: 0; padding: 0; font-size: 0.8rem }
  .things :global(tbody td::before) { display: none }
  .things :global(td.name-cell) { order: 0; flex: 1 1 calc(100% - 6.5rem); min-width: 0; font-size: 1rem }
  .things :global(td:has(.actions)) { order: 1; flex: 0 0 6rem }
  .things :global(td.place-cell) { flex: 1 1 4rem; min-width: 0; white-space: normal; overflow-wrap: anywhere }
  .things :global(.badge) { margin: 0; padding: 0.05rem 0.3rem; font-size: 0.78rem }

  .thing-name { display: flex; flex-wrap: wrap; align-items: center; column-gap: 0.35rem }
  .note { flex-basis: 100% }
  .actions { --gap: 0 }
  .actions button { padding-inline: 0.5rem; font-size: 0.9rem }
  .actions .edit { width: 2.6rem }
  .edit :global(svg), .always :global(svg) { display: block }
  .edit span, .always span { position: absolute; clip-path: inset(50%); width: 1px; height: 1px; overflow: hidden }
}
