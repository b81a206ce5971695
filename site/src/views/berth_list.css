.berths { display: grid; grid-template-columns: minmax(0, 1fr); gap: 1rem; padding: 1.25rem; border: 1px solid var(--border); border-radius: var(--radius); background: var(--card); }
h1 { margin: 0; font-size: 1.9rem; }
.ship { font: inherit; font-weight: 600; color: var(--primary-text); text-align: start; white-space: normal; overflow-wrap: anywhere; }
.buttons { justify-content: end; }
