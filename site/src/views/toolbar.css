.toolbar {
  grid-column: 1 / -1;
  display: flex;
  flex-wrap: wrap;
  gap: 0.4rem 1rem;
  align-items: center;
  padding: 0.55rem 1.25rem;
  border-bottom: 1px solid var(--border);
  background: var(--card);
}

h1 { display: flex; gap: 0.55rem; align-items: center; margin: 0; font: 700 1.25rem var(--serif) }
h1 :global(svg) { color: var(--primary-text) }
.readiness { display: flex; gap: 0.4rem; align-items: center; margin: 0 }
.commands { display: flex; flex-wrap: wrap; gap: 0.25rem; margin-left: auto }

@media print {
  .toolbar { display: none }
}
