.schedule {
  margin-bottom: 0.4rem;
  overflow: visible;
  border: 0;
  border-radius: 0;
  background: none;
  box-shadow: none;
}

/* The part makes itself wide enough to scroll sideways, which a sheet of paper can't do. */
.schedule :global(table) { min-width: 0 !important; table-layout: auto }

.schedule :global(:is(th, td)) {
  position: static;
  height: auto;
  padding: 0.2rem 0.5rem 0.2rem 0;
  background: none;
  vertical-align: baseline;
  white-space: normal;

  /* The paper lets a word break anywhere, and so would let a column squeeze its heading apart. */
  overflow-wrap: normal;
}

.schedule :global(:is(th, td).numeric) { padding-right: 0.8rem }
.schedule :global(:is(th, td):last-child) { padding-right: 0 }

.schedule :global(th) {
  border-bottom: 1px solid var(--ink);
  color: var(--faint-ink);
  font: 700 0.62rem var(--font-sans);
  letter-spacing: 0.06em;
  text-transform: uppercase;
}

.schedule :global(td) { border-bottom: 1px solid var(--hairline); font: 0.75rem/1.35 var(--mono) }
.schedule :global(td.entry-number) { font: 700 0.75rem var(--font-sans) }
.schedule :global(td.entry-prefix) { color: var(--typed-ink); font-size: 0.85rem; font-weight: 700 }
.schedule :global(td.entry-span) { color: var(--faint-ink); font: 0.72rem var(--font-sans) }
.schedule :global(.too-small td:is(.entry-prefix, .entry-terms)) { color: var(--too-small-ink) }
.total { margin: 0; font-size: 0.85rem; font-style: italic }

/* A column that asks for a width gets it before the others get more than their least, so a prefix
   only breaks if it can't fit. The extra pixel is for rounding. */
.schedule :global(td.entry-prefix) { box-sizing: content-box; width: calc(var(--prefix-width) + 1px) }

/* The carrier copies prefixes from the paper, so there they never break, whatever its width. */
@media print {
  .schedule :global(td.entry-prefix wbr) { display: none }
  .schedule :global(tr) { break-inside: avoid }
}

/* A narrow sheet has room for the prefix and its terms, from which the other columns follow. */
@media screen and (max-width: 40rem), screen and (60rem <= width < 68rem) {
  .schedule :global(:is(th, td):is(:nth-child(3), :nth-child(4))) { display: none }
}
