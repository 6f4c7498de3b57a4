.item {
  display: flex;
  flex-wrap: wrap;
  gap: 0 0.6rem;
  align-items: baseline;
  margin: 0;
  padding: 0.2rem 0;
  border-top: 1px solid var(--hairline);
  break-inside: avoid;
}

b { min-width: 1.8rem; font: 700 0.75rem var(--font-sans) }
.addresses { min-width: 9.5rem; color: var(--typed-ink); font: 700 0.85rem var(--mono) }
i { color: var(--faint-ink) }
.amount { margin-left: auto; font: 0.75rem var(--mono) }
