.tools { display: flex; flex-wrap: wrap; justify-content: space-between }
.tools button { gap: 0.25rem; padding-inline: 0.375rem }
.offering { color: var(--gold) }
