dl, dd, p { margin: 0 }
dl { border-bottom: 1px solid var(--hairline) }
dl:not(:last-child) { margin-bottom: 0.4rem }

.listing {
  display: flex;
  flex-wrap: wrap;
  gap: 0 0.6rem;
  align-items: baseline;
  padding: 0.2rem 0;
  border-top: 1px solid var(--hairline);
}

dt {
  width: 7.5rem;
  color: var(--faint-ink);
  font: 700 0.62rem var(--font-sans);
  letter-spacing: 0.06em;
  text-transform: uppercase;
}

/* A list goes below its title, unless there's room beside that for the longest prefix. */
dd { flex: 1 1 24rem; min-width: 0; color: var(--ink); font: inherit }
dd p { break-after: avoid }

/* Each prefix moves to the next line whole, and so only breaks if it can't fit on any. */
.listed {
  display: inline-block;
  min-width: 10.5rem;
  padding-right: 0.6rem;
  color: var(--typed-ink);
  font: 700 0.85rem var(--mono);
}

/* The carrier copies prefixes from the paper, so there they never break, whatever its width. */
@media print {
  .listed { white-space: nowrap }
  .listed :global(wbr) { display: none }
}
