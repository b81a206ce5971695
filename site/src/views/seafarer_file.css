.file { width: min(56rem, 100vw); max-width: 100vw; }
header { display: grid; grid-template-columns: auto 1fr auto; gap: .5rem .9rem; align-items: center; }
header :global(.avatar) { width: 3rem; height: 3rem; font-size: 1.1rem; }
h2 { margin: 0; font: 700 1.6rem/1.2 var(--font-heading); }
hgroup p { margin: 0; overflow-wrap: anywhere; }
header button { align-self: start; }
.rank { grid-column: 2; justify-self: start; }
