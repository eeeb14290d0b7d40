.tools { display: flex; flex-wrap: wrap; justify-content: space-between }
.tools button { gap: 0.25rem; padding-inline: 0.375rem }
.offering { color: var(--gold) }

.square-up { position: relative; justify-self: start; cursor: pointer }

/* The switch takes the clicks on its words too, since a click on a label would move the focus. */
.square-up input::after { content: ""; position: absolute; inset: -0.5rem 0 }
