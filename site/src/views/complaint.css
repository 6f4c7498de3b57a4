.complaint { display: flex; flex-wrap: wrap; gap: 0.3rem; overflow-wrap: anywhere }
small { width: 100% }
button { height: auto; max-width: 100%; white-space: normal }
