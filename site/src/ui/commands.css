.help { width: min(44rem, 100vw - 2rem); max-width: none; }
h2 { outline: none; }
.help p { margin: 0.7rem 0; color: var(--foreground); }
.keys { display: grid; grid-template-columns: repeat(auto-fit, minmax(16rem, 1fr)); gap: 0 2rem; }
button { margin-top: 1rem; }
