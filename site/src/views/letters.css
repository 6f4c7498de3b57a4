.letters { display: flex; flex-wrap: wrap; gap: 0.25rem; align-items: center; width: 100% }

.summary {
  display: grid;
  flex: 1;
  min-width: 0;
  max-width: 24rem;
  white-space: normal;
  overflow-wrap: anywhere;
}

.summary b { font-weight: 600 }
