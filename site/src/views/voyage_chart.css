.chart { position: relative; height: 2.5rem; margin-bottom: .35rem; }

.band {
  top: 0; bottom: 0; overflow: hidden; padding-top: .15rem; white-space: nowrap; text-indent: .35rem;
  font-size: .65rem; letter-spacing: .06em; text-transform: uppercase; color: var(--muted-foreground);
  background: color-mix(in srgb, var(--aboard) 11%, transparent);
}
.contract { box-shadow: inset 2px 0 var(--foreground); }
.margin { background: color-mix(in srgb, var(--aboard) 5%, transparent); }
.band:not(:has(+ .band)) { border-right: 2px solid var(--foreground); }

.leg { top: 1.3rem; height: .75rem; min-width: 2px; }
.phase-aboard { background: var(--aboard); }
.phase-on_leave { background: var(--leave); }
.phase-booked { background: var(--booked); }
.phase-gap { background: color-mix(in srgb, var(--booked) 25%, transparent); }
.phase-waiting { background: color-mix(in srgb, var(--renewal-fill) 35%, transparent); }
.phase-renewing { background: var(--renewal-fill); }
.phase-valid { background: var(--ready); }
.phase-lapsed {
  background: repeating-linear-gradient(135deg, var(--renewal-fill) 0 2px, transparent 2px 6px);
}

.beyond { top: 1.3rem; height: .75rem; }
.beyond::after {
  content: ""; position: absolute; top: -.2rem; right: -.5rem; width: .9rem; height: 1.15rem;
  background: var(--booked); clip-path: polygon(0 0, 100% 50%, 0 100%);
}

.expiry::after {
  content: ""; position: absolute; top: 50%; left: 50%; width: .8rem; height: .8rem;
  border: 2px solid var(--card); background: var(--expiry); translate: -50% -50%; rotate: 45deg;
}
.chart .expiry { top: 1.3rem; height: .75rem; }
.chart .expiry::after { width: 1rem; height: 1rem; }

.legend { display: flex; flex-wrap: wrap; justify-content: end; gap: .2rem .7rem; margin: 0 0 -.6rem; padding: 0; font-size: .8rem; color: var(--muted-foreground); }
.legend li { display: flex; align-items: center; gap: .35rem; margin: 0; }
.legend i { position: relative; width: 1rem; height: .6rem; }
