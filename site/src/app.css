@media screen {
  .desk { min-width: 0; background: #26343f }
  .blotter { padding: 1.25rem clamp(0.5rem, 2vw, 2rem) 3rem }
}

/* On a wide screen, the editor and the letter scroll separately. */
@media screen and (min-width: 60rem) {
  .workspace {
    display: grid;
    grid-template: auto minmax(0, 1fr) / clamp(25rem, 33vw, 31rem) 1fr;
    height: 100dvh;
  }

  .desk { display: flex; flex-direction: column }
  .side, .blotter { position: relative; overflow-y: auto }
}

@media print {
  .side { display: none }
}

/* On a narrow screen the letter is below the editor, so these go between them. */
.jumps { display: none }
@media screen and (width < 60rem) {
  .jumps {
    position: sticky;
    bottom: 0;
    z-index: 4;
    display: grid;
    grid-template-columns: 1fr 1fr;
    padding: 0.25rem;
    border-top: 1px solid var(--border);
    background: var(--card);
  }
}
