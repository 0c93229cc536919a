/* The other layouts that large text needs on a phone. A query can't read a variable, so they're together here, where each
   width is given once. The widths are in rems, so a screen is the narrower the larger its font is. */

/* The dialogs. The narrowest phone, of 320 pixels, is 20rem at the usual font, so only a larger font gets below that. */
@media (width < 20rem) {
  /* The text needs the room that the margins would take. */
  dialog.frame { max-width: none; padding: 14px 0.875rem }
  .frame > header { flex-wrap: nowrap }

  .frame form > * { grid-column: span 2 }
  .frame .dates { grid-template-columns: var(--columns-that-fit) }

  /* A column of labels would leave no room for what's beside them. */
  .frame .nights td[data-label]:has(*) { display: flex; flex-wrap: wrap; align-items: baseline; justify-content: space-between; column-gap: 12px; padding-inline: 0 }
  .frame .nights td[data-label]::before { width: auto; margin: 0 }
}

/* The controls go by their own width, since they may be beside the picture. That's 18rem at its least with the usual font:
   half of a screen of 38rem, less their padding. So here too, only a larger font gets below this width. */
@container (width < 17.5rem) {
  .controls .prompt { flex-wrap: wrap; align-content: center; height: auto; min-height: 2.4em; padding-top: 6px }
  .controls .scent { font-size: 0.8rem }

  /* The verdict has room for three lines, and the dive has a row to itself. */
  .controls .verdict { height: auto; min-height: 3.5em; margin-top: -8px }
  .controls .actions { flex-wrap: wrap }
  .controls .actions button { flex: 1 }
  .controls .actions .primary { flex-basis: 100% }
}
