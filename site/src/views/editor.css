.editor { padding: 0 1.25rem 2rem }
section { padding-block: 1.1rem }
section + section { border-top: 1px solid var(--border) }
header { display: flex; gap: 0.25rem; align-items: center; margin-bottom: 0.6rem }
h2 { margin: 0 auto 0 0; font: 700 1.15rem var(--serif) }

header button {
  width: 1.5rem;
  height: 1.5rem;
  border-radius: 2px;
  color: var(--background);
  background: var(--foreground);
  font-size: 0.78rem;
  font-weight: 700;
  text-align: center;
}

header button:hover { background: var(--primary-text) }

.fields {
  display: grid;
  grid-template-columns: minmax(0, 1fr) 8.5rem;
  gap: 0.7rem 0.6rem;
  align-items: start;
}

.fields.even { grid-template-columns: repeat(2, minmax(0, 1fr)) }
.whole-row { grid-column: 1 / -1 }
.field .one-line, select { width: 100%; min-width: 0 }
.address { min-height: 0 }
small { display: block; margin-top: 0.2rem }

.caution {
  display: flex;
  flex-direction: column;
  gap: 0.4rem;
  align-items: start;
  margin-top: 0.6rem;
  overflow-wrap: anywhere;
}
