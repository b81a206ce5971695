.outlook { padding: .8rem 1.25rem 1.9rem; border: 1px solid var(--border); border-radius: var(--radius); background: var(--card); overflow: hidden; }
header { display: flex; flex-wrap: wrap; align-items: baseline; justify-content: space-between; gap: 0 1rem; }
h2 { margin: 0; font-size: 1rem; }
p { margin: 0; font-size: .875rem; }
.person { display: block; }
.now { color: var(--ready); }
.soon { color: var(--renewal); }

.plot { position: relative; display: flex; height: 3.75rem; margin-top: 1.4rem; border-bottom: 1px solid var(--border); cursor: ew-resize; touch-action: pan-y; }
.plot::before { content: ""; position: absolute; inset: -1.3rem 0 100%; }
.day { position: relative; display: flex; flex: 1 1 0; flex-direction: column; justify-content: end; min-width: 0; }
.day i { margin-inline: 8%; opacity: .55; }
.ready { background: var(--ready); }
.after-renewal { background: var(--renewal-fill); }
.day small {
  position: absolute; top: 100%; left: 50%; padding: .2rem 0 0 .2rem; border-left: 1px solid var(--input);
  font-size: .7rem; line-height: 1.2; white-space: nowrap; color: var(--muted-foreground); pointer-events: none;
}

/* A date this near the right edge would be cut off. */
.day:nth-last-of-type(-n + 6) small { display: none; }

/* The slider is invisible, and the chosen column is drawn as its handle. It's for keys and screen
   readers alone, since it would jump to a finger that had only come to scroll. */
input { position: absolute; inset: -1.3rem 0 0; width: 100%; height: auto; margin: 0; opacity: 0; appearance: none; pointer-events: none; }
.chosen i { opacity: 1; }
.chosen::before { content: ""; position: absolute; inset: -.3rem auto 0 calc(50% - 1px); z-index: 1; width: 2px; background: var(--foreground); pointer-events: none; }
.chosen::after {
  content: "‹ drag ›"; position: absolute; bottom: calc(100% + .1rem); left: 50%; padding: 0 .4rem; border-radius: 1rem; translate: -50%;
  background: var(--foreground); color: var(--card); font-size: .65rem; line-height: 1.05rem; white-space: nowrap;
}
.plot:has(:focus-visible) .chosen::after { outline: 2px solid var(--ring); outline-offset: 2px; }

/* The summary keeps a line to itself, so that the slider doesn't jump as its length changes. */
@container (width < 46rem) {
  header { display: block; }
  p { font-size: .8rem; }
}
