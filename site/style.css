@import "stet/look";

@palette { color: #1d4f91; gray: warm }

:root {
  --radius: 5px;
  --spacing: 3.5px;
  --serif: Charter, "Iowan Old Style", "Sitka Text", Cambria, Georgia, "Liberation Serif", serif;
  --mono: ui-monospace, "SF Mono", Menlo, Consolas, "Liberation Mono", monospace;

  /* The paper keeps these colors in dark mode too. */
  --ink: #1b1d21;
  --faint-ink: #5d6068;
  --typed-ink: #16407a;
  --hairline: #d4d3cd;
  --permitted-tint: #e2edf9;
  --withheld-ink: #b3261e;
  --too-small-ink: #8f5f00;
  --highlighter: #fff4bf;
}

/* Whatever decides the trial is highlighted, but not on the printout. */
@media screen {
  .paper .cited { background: var(--highlighter) }
}

/* A dialog or a toast would be printed on top of the letter, and the room that's kept below the
   page for a notice could push the form onto another sheet. */
@media print {
  dialog, .toasts { display: none !important }
  body { padding: 0 !important }
}

@page { margin: 14mm }
