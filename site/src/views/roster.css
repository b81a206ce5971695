.roster { display: grid; grid-template-columns: minmax(0, 1fr); gap: 1rem; padding: 1.25rem; border: 1px solid var(--border); border-radius: var(--radius); background: var(--card); }
header { display: flex; flex-wrap: wrap; gap: .75rem; align-items: center; justify-content: space-between; }
h1 { margin: 0; font-size: 1.9rem; }

.where::before { content: ""; display: inline-block; width: .55rem; height: .55rem; margin-inline-end: .45rem; border-radius: 50%; background: var(--ready); }
.on_leave::before { background: var(--leave); }
.aboard::before { background: var(--aboard); }
.booked::before { background: var(--booked); }
.bookings { max-width: 15rem; white-space: normal; overflow-wrap: anywhere; }
