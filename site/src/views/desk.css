.desk { display: grid; grid-template-columns: 21rem minmax(0, 1fr); gap: 1.75rem; align-items: start; }
aside { padding: 1rem; border: 1px solid var(--border); border-radius: var(--radius); background: var(--card); }
.fold { display: none; width: 100%; }
.empty { min-height: 20rem; }
.empty h1 { font-size: 1.4rem; }

@media (width >= 60rem) {
  aside { position: sticky; top: 1rem; max-height: calc(100dvh - 2rem); overflow-y: auto; }
}

@media (width < 60rem) {
  .desk { grid-template-columns: minmax(0, 1fr); gap: 1rem; }
  .fold { display: inline-flex; margin-bottom: 1rem; }
  .folded { padding: 0; border: 0; background: none; }
  .folded .fold { margin: 0; }
  .folded .fields { display: none; }
}
