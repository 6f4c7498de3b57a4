figure { margin: 0 0 0.4rem; break-inside: avoid }
.ruler { container-type: inline-size }

.bar {
  position: relative;
  isolation: isolate;
  height: 2.3rem;
  margin-top: 0.15rem;
  border-block: 1.5px solid var(--ink);
  border-right: 1px solid var(--ink);
}

/* A high-contrast theme would otherwise remove the stripes. */
.stretch, .marker, .legend i { forced-color-adjust: none }

/* The stripes repeat every 4√2 pixels, which is 8 whole pixels across, so that they're all alike. */
.permitted { color: var(--ink); background: var(--permitted-tint) }

.withheld {
  color: var(--withheld-ink);
  background: repeating-linear-gradient(135deg, currentColor 0.3px 1.8px, #fdf0ee 1.8px 5.957px);
}

/* Each set of stripes is one very thick dashed line, slanted. Chromium blurs a repeated tile in a
   PDF, and loses parts of a gradient that lies over another. */
.too-small {
  color: var(--too-small-ink);
  background: #fff9e8 no-repeat url("data:image/svg+xml,\
    <svg xmlns='http://www.w3.org/2000/svg'\
      stroke='%23c2922f' stroke-width='256' stroke-dasharray='1.2 6.8'>\
      <line x1='-128' x2='100%25' transform='skewX(45)'/>\
      <line x1='-128' x2='100%25' transform='translate(128) skewX(-45)'/>\
    </svg>");
}

.stretch {
  position: absolute;
  inset-block: 0;
  display: flex;
  gap: 0;
  align-items: center;
  justify-content: start;
  min-height: 0;
  padding: 0;
  border-radius: 0;
  cursor: pointer;
  border: solid var(--ink);
  border-width: 0 0 0 1px;
  container: stretch / inline-size;
}

/* However thin it is, hatching stays in sight, on top of its neighbors. It's this copy that's raised,
   and not the stretch, so that every label can be higher still. */
.stretch:is(.too-small, .withheld, :hover)::after {
  content: "";
  position: absolute;
  inset: 0 0 0 -1px;
  border: inherit;
  background: inherit;
}

.stretch:is(.too-small, .withheld) { min-width: 4px; border-color: currentColor }
.stretch.too-small::after { z-index: 1 }
.stretch.withheld::after { z-index: 2 }
.stretch:hover::after, .stretch:hover .label { filter: brightness(0.94) }

/* A number that's cut off reads as another item's. So an unseen stand-in takes the label's room
   first, whatever the font, and the label is only drawn if there's some to spare. */
.stand-in { flex: none; visibility: hidden }
.stand-in::before { content: attr(data-number) }
.stand-in::after { content: attr(data-size) }
.spare { position: relative; z-index: 3; flex: 1; container: spare / inline-size }
.stand-in, .spare, .label { display: none; font: 0.58rem/1.1 var(--font-sans) }
.stand-in::before, .label b { display: block; font-weight: 700 }

/* It lies over its stand-in, and has margins as far as there's room for them. */
.label {
  position: absolute;
  right: calc(100% - min(var(--margin, 0px) + 4px, 100cqi));
  padding: 1px min(2px, 50cqi);
  border-radius: 2px;
  background: white;
  text-align: center;
  white-space: nowrap;
  translate: 0 -50%;
}

.permitted .label { background: var(--permitted-tint) content-box }

@container stretch (min-width: 1.15rem) {
  .stand-in, .spare { display: block }
}

@container spare (width > 0) {
  .label { display: block }
}

@container stretch (min-width: 2rem) {
  .stand-in, .label { font-size: 0.65rem }
  .stand-in::before, .label b { font-size: 0.72rem }
  .label { --margin: 3px; text-align: left }
}

.marker {
  position: absolute;
  inset-block: -5px;
  z-index: 2;
  min-width: 6px;
  border: 2px solid var(--ink);
  border-radius: 3px;
  background: #ffd83d22;
  box-shadow: 0 0 0 2px #ffd83d;
  pointer-events: none;
}

@media (prefers-reduced-motion: no-preference) { .marker { transition: left 150ms, width 150ms } }
@media print { .marker { display: none } }

.scale {
  display: flex;
  background: linear-gradient(var(--ink), var(--ink)) right top / 1px 0.9rem no-repeat;
}

.quarter {
  position: relative;
  display: flex;
  flex: 1;
  flex-wrap: wrap;
  align-content: start;
  min-width: 0;
}

.quarter i { flex: 1; height: 3px; border-left: 1px solid var(--ink) }
.quarter i:nth-child(odd) { height: 5px }
.quarter i:nth-child(5) { height: 7px }
.quarter i:first-child { height: 1.1rem; margin-bottom: -0.7rem }

.quarter > span {
  width: 100%;
  padding-inline: 4px;
  color: var(--faint-ink);
  font: 0.66rem/1.3 var(--mono);
}

@container (max-width: 30rem) {
  .quarter:nth-child(odd) > span { flex: none; width: 200% }
  .quarter:only-child > span { width: 100% }
  .quarter:nth-child(even) > span { display: none }
  .quarter:nth-child(even) i:first-child { height: 8px }
}

.detail svg { display: block; width: 100%; height: 1.6rem }

/* A later fan isn't under the block's ruler, so it starts from a line that stands for the block. */
.detail + .detail svg { margin-top: 0.4rem; border-top: 3px solid #a5a49d }

.detail polygon { fill: #f0efe9; stroke: #a5a49d; vector-effect: non-scaling-stroke }
.detail .ruler { margin-inline: 5% }
.detail .bar { margin: 0 }

.detail p {
  margin: 0;
  color: var(--faint-ink);
  font-size: 0.8rem;
  font-style: italic;
  text-align: center;
}

.too-thin { margin: 0.3rem 0 0; font-size: 0.85rem }

.legend {
  display: flex;
  flex-wrap: wrap;
  gap: 0.2rem 1.2rem;
  margin: 0.6rem 0 0;
  padding: 0;
  font: 0.7rem var(--font-sans);
  list-style: none;
  break-before: avoid;
}

.legend li { display: flex; gap: 0.4rem; align-items: center; margin: 0 }
.legend i { width: 1.5rem; height: 0.8rem; border: 1px solid var(--ink) }
