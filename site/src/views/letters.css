.letters { display: flex; flex-wrap: wrap; gap: 0.25rem; align-items: center; width: 100% }

/* The commands that act on the open letter stand apart, where there's room. */
@media (min-width: 60rem) {
  .first-on-letter { margin-left: auto }
}

.summary {
  display: grid;
  flex: 1;
  min-width: 0;
  max-width: 24rem;
  padding-block: 0.3rem;
  white-space: normal;
  overflow-wrap: anywhere;
}

.summary b { font-weight: 600 }
