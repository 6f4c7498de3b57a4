@media screen {
  .desk { background: #26343f; min-width: 0 }
  .blotter { padding: 1.5rem clamp(0.5rem, 2vw, 2rem) 3rem }
}
