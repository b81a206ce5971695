form { display: grid; gap: 1rem; font-size: .875rem; }
.samples { display: flex; flex-wrap: wrap; align-items: center; gap: .35rem; }
.samples small { margin-inline-end: auto; color: var(--muted-foreground); }
.samples [aria-pressed=true] { background: var(--primary); color: var(--primary-foreground); }

fieldset { display: grid; grid-template-columns: 1fr 1fr; gap: .6rem; min-width: 0; margin: 0; padding: 0; border: 0; }
legend { margin-bottom: .4rem; padding: 0; font: 700 1.05rem/1.3 var(--font-heading); }
label { min-width: 0; gap: .2rem; font-size: .8rem; }
input, label :global(select) { width: 100%; min-width: 0; }
input:invalid { border-color: var(--expiry); }
.whole { grid-column: 1 / -1; }
.minimums { display: grid; grid-template-columns: 1fr 1fr 1.3fr; gap: .6rem; align-items: end; }
.picker { display: grid; gap: .2rem; }
