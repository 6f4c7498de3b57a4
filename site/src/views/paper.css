.paper {
  max-width: 52rem;
  margin-inline: auto;
  color: var(--ink);
  background: white;
  font: 0.95rem/1.4 var(--serif);
  overflow-wrap: anywhere;
  print-color-adjust: exact;
}

header {
  display: flex;
  flex-wrap: wrap;
  gap: 0.5rem 1rem;
  align-items: end;
  justify-content: space-between;
  margin-bottom: 0.9rem;
}

h2 { margin: 0; font: 700 1.75rem/1.1 var(--serif); letter-spacing: -0.01em }
hgroup p { margin: 0; color: var(--faint-ink); font-size: 1rem; font-style: italic }
dl, dd { margin: 0 }
dt, h3 { font: 700 0.66rem/1.3 var(--font-sans); letter-spacing: 0.08em; text-transform: uppercase }
dt { color: var(--faint-ink) }
dd { color: var(--typed-ink); font: 0.82rem/1.4 var(--mono) }
header dl { display: block; max-width: 17rem }
header dl div { display: grid; grid-template-columns: 5.4rem auto; align-items: baseline }

/* Each box draws its right and bottom edges, so neighbors share a line. */
.boxes {
  display: grid;
  grid-template-columns: 1fr 1fr;
  border: solid var(--ink);
  border-width: 2px 1px 1px 2px;
}

.clause {
  grid-column: 1 / -1;
  min-width: 0;
  padding: 0 0.8rem 0.65rem;
  border: solid var(--ink);
  border-width: 0 1px 1px 0;
}

.clause-holder, .clause-carrier, .clause-term, .clause-authority { grid-column: auto }

h3 {
  display: flex;
  gap: 0.55rem;
  align-items: center;
  margin: 0 0 0.3rem -0.8rem;
  break-after: avoid;
}

h3 span {
  width: 1.45rem;
  color: white;
  background: var(--ink);
  font-size: 0.78rem;
  line-height: 1.45rem;
  letter-spacing: 0;
  text-align: center;
}

.wording { margin: 0; white-space: pre-line }
.wording:not(:last-child) { margin-bottom: 0.4rem; break-after: avoid }

:is(.clause-holder, .clause-carrier) .wording {
  color: var(--typed-ink);
  font: 0.82rem/1.35 var(--mono);
}

:is(.clause-holder, .clause-carrier) .wording::first-line { font-size: 0.92rem; font-weight: 700 }

.unread {
  margin: 0 0 0.3rem;
  padding-left: 0.5rem;
  border-left: 3px solid;
  color: var(--withheld-ink);
  font: 0.78rem/1.5 var(--mono);
}

.signature { display: grid; grid-template-columns: 1fr 1fr; gap: 0.6rem 1.5rem }
.signature div { display: flex; flex-direction: column-reverse }
.signature dt { padding-top: 0.15rem; border-top: 1px solid var(--ink) }
.sign-here { min-height: 3.6rem }
.sign-here dd { color: var(--withheld-ink) }

.stamp {
  margin: -1rem 0 0;
  padding: 0.15rem 0.7rem 0.3rem;
  border: 4px double;
  border-radius: 6px;
  color: var(--withheld-ink);
  font: 700 0.58rem/1.1 var(--font-sans);
  letter-spacing: 0.07em;
  text-align: center;
  text-transform: uppercase;
  rotate: -7deg;
}
.stamp b { display: block; font-size: 1.8rem; font-weight: 800; letter-spacing: 0.16em }

/* A fixed element is printed on every sheet, so no page of a draft can pass for the final letter. */
.watermark {
  position: fixed;
  inset: 40% 0 auto;
  color: rgb(179 38 30 / 14%);
  font: 800 9rem/1 var(--font-sans);
  text-align: center;
  text-transform: uppercase;
  rotate: -30deg;
}

@media screen {
  .paper { padding: clamp(0.7rem, 3vw, 2.4rem); box-shadow: 0 1px 2px #0006, 0 14px 40px #0005 }
  .watermark { display: none }
}

@media screen and (prefers-reduced-motion: no-preference) {
  .stamp { animation: stamp 160ms ease-in }
}

@keyframes stamp { from { scale: 1.8; opacity: 0 } }

@media screen and (width < 60rem) {
  .clause { scroll-margin-top: 8rem }
}

@media screen and (max-width: 34rem) {
  .boxes, .signature { grid-template-columns: 1fr }
}

@media print {
  .paper { padding-top: 1.1rem }
  .clause:not(.clause-held) { break-inside: avoid }
}
