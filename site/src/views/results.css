.results { display: grid; gap: 1.25rem; min-width: 0; container-type: inline-size; }
.results > header { display: flex; flex-wrap: wrap; gap: .75rem; align-items: center; justify-content: space-between; }
h1 { margin: 0; font-size: 1.9rem; overflow-wrap: anywhere; }

.key-dates { display: flex; flex-wrap: wrap; gap: .5rem 2.25rem; margin: -.5rem 0 0; }
.key-dates dt { font-size: .8rem; color: var(--muted-foreground); }
.key-dates dd { margin: 0; font-size: 1.05rem; font-weight: 600; }

#ready { --tone: var(--ready); }
#after-renewal { --tone: var(--renewal); }
#away { --tone: var(--aboard); }
#ruled-out { --tone: var(--muted-foreground); }

.group, #ruled-out { border: 1px solid var(--border); border-radius: var(--radius); background: var(--card); }
.group > header { display: flex; flex-wrap: wrap; align-items: baseline; gap: .1rem 1rem; padding: .9rem 1.25rem; }
.group > header p { margin: 0; font-size: .875rem; color: var(--muted-foreground); }
h2 { margin: 0; font-size: 1.2rem; }
.count {
  display: inline-block; min-width: 1.5rem; margin-inline-start: .2rem; padding: 0 .4rem; border-radius: 1rem;
  background: var(--tone); color: var(--card);
  font: 700 .8rem/1.5rem var(--font-sans); text-align: center; vertical-align: .1rem;
}
.nobody { margin: 0; padding: 1rem 1.25rem; border-top: 1px solid var(--border); color: var(--muted-foreground); }
ol, ul { margin: 0; padding: 0; list-style: none; }

.candidate {
  position: relative; display: grid; grid-template-columns: 15.5rem minmax(0, 1fr) 7.5rem; gap: .75rem 1.5rem;
  margin: 0; padding: .9rem 1.25rem; border-top: 1px solid var(--border);
}
.who { display: grid; grid-template-columns: auto 1fr; gap: .75rem; align-items: start; }
h3 { margin: 0 0 .15rem; font: 600 1rem/1.3 var(--font-sans); }
.tallies { display: block; margin: 0; font-size: .8rem; line-height: 1.45; }
.tallies div { display: flex; white-space: nowrap; justify-content: space-between; gap: .5rem; }
.tallies dt { color: var(--muted-foreground); font-weight: 400; }
.tallies dd { margin: 0; font-variant-numeric: tabular-nums; }
.story p { margin: .15rem 0 0; font-size: .85rem; overflow-wrap: anywhere; }
.earliest { display: grid; gap: .1rem; align-content: start; justify-items: end; }
.earliest small { color: var(--muted-foreground); }
.earliest strong { font-size: 1.15rem; line-height: 1.3; white-space: nowrap; }
.pick { display: flex; align-items: center; gap: .3rem; margin-top: .3rem; }
.booked { font-size: .875rem; color: var(--booked); }

#ruled-out { padding: 0; }
#ruled-out summary { margin: 0; padding: .9rem 1.25rem; font-weight: 600; }
#ruled-out li {
  display: grid; grid-template-columns: 15.5rem 1fr; gap: .1rem 1.5rem; justify-items: start;
  margin: 0; padding: .55rem 1.25rem; border-top: 1px solid var(--border); font-size: .875rem;
}
#ruled-out li span { color: var(--muted-foreground); }

@container (width < 46rem) {
  h1 { font-size: 1.5rem; }
  .candidate { grid-template-columns: minmax(0, 1fr) 6.75rem; column-gap: .5rem; padding-inline: 1rem; }
  .who { max-width: 15.5rem; column-gap: .5rem; }
  .group > header { padding-inline: 1rem; }
  .key-dates { column-gap: 1rem; }
  .key-dates dt { font-size: .75rem; }
  .key-dates dd { font-size: .95rem; }
  .story { grid-area: 2 / 1 / auto / -1; }
  #ruled-out li { grid-template-columns: 1fr; }
}

/* A phone has no room for the earliest date beside the sea time, so it gets a line of its own. */
@container (width < 26rem) {
  .candidate { grid-template-columns: minmax(0, 1fr); }
  .story { grid-area: auto; }
  .earliest { display: flex; flex-wrap: wrap; align-items: center; gap: .4rem .5rem; }
  .earliest .pick { margin: 0 0 0 auto; }
}
