.standing-ready { --tone: var(--ready); }
.standing-after_renewal { --tone: var(--renewal); }
.standing-away { --tone: var(--aboard); }
.standing-unqualified { --tone: var(--expiry); }

.verdict { display: grid; gap: .2rem; padding: .9rem 1.1rem; border-radius: var(--radius); background: color-mix(in srgb, var(--tone) 8%, transparent); }
h3 { margin: 0; font-size: .8rem; font-weight: 400; color: var(--muted-foreground); }
p { margin: 0; }
strong { font-size: 1.1rem; color: var(--tone); }
@media (width < 40rem) { strong { display: block; } }
small { color: var(--muted-foreground); }

.gauges { display: grid; grid-template-columns: repeat(auto-fit, minmax(9rem, 1fr)); gap: .5rem 1.5rem; margin: .4rem 0; }
.track { height: .3rem; margin-top: .25rem; border-radius: 1rem; background: var(--border); overflow: hidden; }
.track i { display: block; height: 100%; background: var(--ready); }
.short i { background: var(--expiry); }
