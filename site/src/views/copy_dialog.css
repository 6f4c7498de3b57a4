/* The top stays put, so that the tabs don't move as their panels change height. */
.copy { --code-max-height: 55vh; width: min(56rem, 100vw - 1rem); max-width: none; margin-top: 8vh }
h2 { margin: 0; font: 700 1.25rem var(--serif) }
.muted { margin: 0.6rem 0 0 }
