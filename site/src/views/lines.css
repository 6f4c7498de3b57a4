ul { margin: 0; padding: 0; list-style: none }

li {
  display: grid;
  grid-template-columns: minmax(0, 1.3fr) minmax(0, 1fr) auto;
  gap: 0.3rem;
  margin: 0 0 0.45rem;
  padding-left: 0.75rem;
}

.line-held { background: linear-gradient(#7ba3d6, #7ba3d6) left / 6px 100% no-repeat }

.line-withheld {
  background: repeating-linear-gradient(135deg, #d0453c 0 2px, transparent 2px 4.5px) left / 6px 100% no-repeat;
}

input { width: 100%; min-width: 0 }
.addresses { font-family: var(--mono) }

/* A long range takes the whole row, so that none of it is hidden. */
.long :is(.addresses, .note) { grid-column: 1 / 3 }
.long > button { grid-area: 1 / 3 }

.about { grid-column: 1 / -1 }

footer {
  display: flex;
  flex-wrap: wrap;
  gap: 0.3rem 0.6rem;
  align-items: center;
  margin-top: 0.55rem;
}

@media (max-width: 30rem) {
  .addresses, .note { grid-column: 1 / 3 }
  li > button { grid-area: 1 / 3 }
}
