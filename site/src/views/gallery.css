.gallery { max-width: 80rem; margin-inline: auto; padding: 1rem 1.5rem 4rem }

h1 { font-size: 2.25rem }
h2 { margin: 1.75rem 0 0.75rem; color: var(--gold); font-size: 1.375rem }
h2 small { margin-left: 0.375rem; color: var(--muted-foreground); font-size: 1rem; font-style: italic; font-weight: 400 }

ul { display: grid; grid-template-columns: repeat(6, minmax(0, 1fr)); gap: 1.25rem; padding: 0; list-style: none }
li { margin: 0 }

.pattern { --laying: none; --seam-width: 6; display: grid; color: inherit; text-decoration: none }
.pattern strong { margin-top: 0.5rem; font: 600 1.0625rem var(--font-heading) }
.pattern small { color: var(--muted-foreground) }

.picture {
  width: 100%;
  aspect-ratio: 1000 / 840;
  border-radius: 3px;
  background: #f0e5ca;
  box-shadow: 0 6px 16px #0008;
  transition: translate 0.2s;
}

.pattern:hover .picture { translate: 0 -4px }

.finished { --seam-color: var(--bole) }
.finished .picture { background: var(--velvet) }
.finished small { color: var(--gold) }

.fresh .picture {
  display: grid;
  place-items: center;
  border: 1px dashed #e9c26666;
  background: none;
  box-shadow: none;
  color: var(--gold);
  font-size: 2.25rem;
}

@media (max-width: 62rem) { ul { grid-template-columns: repeat(3, minmax(0, 1fr)) } }

@media (max-width: 32rem) {
  .gallery { padding-inline: 0.75rem }
  ul { grid-template-columns: repeat(2, minmax(0, 1fr)); gap: 1rem }
}
