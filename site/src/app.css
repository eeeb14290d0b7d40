header {
  display: flex;
  align-items: center;
  justify-content: space-between;
  height: 3.75rem;
  padding-inline: 1.5rem;
}

.wordmark {
  display: flex;
  align-items: center;
  gap: 0.625rem;
  color: var(--gold);
  font: 600 1.25rem var(--font-heading);
  text-decoration: none;
  white-space: nowrap;
}

.wordmark img { width: 1.5rem }
nav { display: flex; gap: 0.25rem }

/* On a phone the links are icons, and their words are left for screen readers. */
@media (max-width: 38rem) {
  header { height: 3rem; padding-inline: 0.5rem }
  .wordmark { font-size: 1.0625rem }
  nav span { position: absolute; width: 1px; overflow: hidden; clip-path: inset(50%); white-space: nowrap }
}
