figure { margin: 0 0 0.4rem; break-inside: avoid }
.ruler { container-type: inline-size }

.bar {
  position: relative;
  height: 2.3rem;
  margin-top: 0.15rem;
  border-block: 1.5px solid var(--ink);
  border-right: 1px solid var(--ink);
}

/* A high-contrast theme would otherwise remove the stripes. */
.stretch, .marker, .legend i { forced-color-adjust: none }

/* The stripes repeat every 4√2 pixels, which is 8 whole pixels across, so that they're all alike. */
.permitted { color: var(--ink); background: var(--permitted-tint) }

.withheld {
  color: var(--withheld-ink);
  background: repeating-linear-gradient(135deg, currentColor 0.3px 1.8px, #fdf0ee 1.8px 5.957px);
}

/* Each set of stripes is one very thick dashed line, slanted. Chromium blurs a repeated tile in a
   PDF, and loses parts of a gradient that lies over another. */
.too-small {
  color: var(--too-small-ink);
  background: #fff9e8 no-repeat url("data:image/svg+xml,\
    <svg xmlns='http://www.w3.org/2000/svg'\
      stroke='%23c2922f' stroke-width='256' stroke-dasharray='1.2 6.8'>\
      <line x1='-128' x2='100%25' transform='skewX(45)'/>\
      <line x1='-128' x2='100%25' transform='translate(128) skewX(-45)'/>\
    </svg>");
}

.stretch {
  position: absolute;
  inset-block: 0;
  display: grid;
  place-content: center start;
  min-height: 0;
  padding: 0;
  border-radius: 0;
  cursor: pointer;
  border: solid var(--ink);
  border-width: 0 0 0 1px;
  container-type: inline-size;
}

/* However thin it is, hatching stays in sight, on top of its neighbors. */
.stretch.too-small { z-index: 1; min-width: 4px; border-color: currentColor }
.stretch.withheld { z-index: 2; min-width: 4px; border-color: currentColor }

.stretch span {
  display: none;
  padding: 1px 2px;
  border-radius: 2px;
  font: 0.65rem/1.1 var(--font-sans);
  text-align: center;
  white-space: nowrap;
}

.stretch b { display: block; font-size: 0.72rem; font-weight: 700 }
.stretch:not(.permitted) span { background: white }

@container (min-width: 1.15rem) {
  .stretch span { display: block }
  .stretch b { font-size: 0.58rem }
}

@container (min-width: 2rem) {
  .stretch span { margin-left: 3px; text-align: left }
  .stretch b { font-size: 0.72rem }
}

.stretch:hover { filter: brightness(0.94) }

.marker {
  position: absolute;
  inset-block: -5px;
  z-index: 2;
  min-width: 6px;
  border: 2px solid var(--ink);
  border-radius: 3px;
  background: #ffd83d22;
  box-shadow: 0 0 0 2px #ffd83d;
  pointer-events: none;
}

@media (prefers-reduced-motion: no-preference) { .marker { transition: left 150ms, width 150ms } }
@media print { .marker { display: none } }

.scale {
  display: flex;
  background: linear-gradient(var(--ink), var(--ink)) right top / 1px 0.9rem no-repeat;
}

.quarter {
  position: relative;
  display: flex;
  flex: 1;
  flex-wrap: wrap;
  align-content: start;
  min-width: 0;
}

.quarter i { flex: 1; height: 3px; border-left: 1px solid var(--ink) }
.quarter i:nth-child(odd) { height: 5px }
.quarter i:nth-child(5) { height: 7px }
.quarter i:first-child { height: 1.1rem; margin-bottom: -0.7rem }

.quarter > span {
  width: 100%;
  padding-inline: 4px;
  color: var(--faint-ink);
  font: 0.66rem/1.3 var(--mono);
}

@container (max-width: 30rem) {
  .quarter:nth-child(odd) > span { flex: none; width: 200% }
  .quarter:only-child > span { width: 100% }
  .quarter:nth-child(even) > span { display: none }
  .quarter:nth-child(even) i:first-child { height: 8px }
}

.detail svg { display: block; width: 100%; height: 1.6rem }

/* A later fan isn't under the block's ruler, so it starts from a line that stands for the block. */
.detail + .detail svg { margin-top: 0.4rem; border-top: 3px solid #a5a49d }

.detail polygon { fill: #f0efe9; stroke: #a5a49d; vector-effect: non-scaling-stroke }
.detail .ruler { margin-inline: 5% }
.detail .bar { margin: 0 }

.detail p {
  margin: 0;
  color: var(--faint-ink);
  font-size: 0.8rem;
  font-style: italic;
  text-align: center;
}

.too-thin { margin: 0.3rem 0 0; font-size: 0.85rem }

.legend {
  display: flex;
  flex-wrap: wrap;
  gap: 0.2rem 1.2rem;
  margin: 0.6rem 0 0;
  padding: 0;
  font: 0.7rem var(--font-sans);
  list-style: none;
  break-before: avoid;
}

.legend li { display: flex; gap: 0.4rem; align-items: center; margin: 0 }
.legend i { width: 1.5rem; height: 0.8rem; border: 1px solid var(--ink) }
