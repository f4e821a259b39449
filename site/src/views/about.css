.about { width: min(40rem, 100% - 2rem); }
h2 { outline: none; font: 600 1.5rem var(--font-heading); color: var(--gold); }
.about :global(.shortcuts) { display: grid; grid-template-columns: repeat(auto-fit, minmax(14rem, 1fr)); column-gap: 2rem; }
