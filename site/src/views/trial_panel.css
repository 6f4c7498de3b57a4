.trial {
  z-index: 3;
  padding: 0.7rem max(clamp(0.75rem, 2vw, 2rem), (100% - 52rem) / 2);
  color: #eef2f5;
  background: #17222b;
  box-shadow: 0 6px 8px -4px #0008;
}

.fields { display: grid; grid-template-columns: minmax(0, 1fr) 8rem 10.5rem; gap: 0.5rem }
.fields :global(input) { width: 100%; min-width: 0; background: #0e171e; font-family: var(--mono) }

/* Room is kept for the answer, so that a ruler doesn't move from under the pointer that clicks it. */
.answer {
  display: grid;
  align-items: center;
  min-height: 4rem;
  margin-top: 0.4rem;
  overflow-wrap: anywhere;
}

p { margin: 0 }
.examples { display: flex; flex-wrap: wrap; gap: 0.4rem; align-items: center; color: #b5c2cc }

.examples button {
  height: auto;
  max-width: 100%;
  background: #26343f;
  font-family: var(--mono);
  white-space: normal;
}

.decision {
  --tone: #ff9d94;
  display: grid;
  grid-template-columns: auto 1fr;
  gap: 0.7rem;
  align-items: center;
}

.decision.is-permitted { --tone: #86e0a8 }
.decision > :global(svg) { width: 1.8rem; height: 1.8rem; color: var(--tone) }
strong, strong button { color: var(--tone); font-weight: 700 }
strong button { margin-right: 0.3rem; text-decoration: underline }

blockquote {
  margin: 0;
  padding: 0;
  border: 0;
  color: #b5c2cc;
  font: italic 0.92rem/1.3 var(--serif);
}

/* Where the whole page scrolls, the fields slide away and the answer stays in sight. */
@media (width < 60rem) {
  .trial { position: sticky; top: -4.2rem }
}

@media (max-width: 34rem) {
  .trial { top: -8rem }
  .fields { grid-template-columns: repeat(2, minmax(0, 1fr)) }
  .fields > :first-child { grid-column: 1 / -1 }
}

@media print {
  .trial { display: none }
}
