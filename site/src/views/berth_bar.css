.berth-bar {
  display: flex; flex-wrap: wrap; align-items: center; gap: .6rem 1.5rem; padding: .75rem 1.25rem;
  border: 1px solid var(--border); border-radius: var(--radius); background: var(--card); font-size: .875rem;
}
.about { display: grid; flex: 1 1 16rem; gap: .2rem; min-width: 0; overflow-wrap: anywhere; }
p { margin: 0; }

@media (width < 40rem) { .berth-bar { padding-inline: 1rem; } }
