@import "stet/look";

@palette { color: #14506e }

:root {
  --radius: 10px;
  --font-heading: "Iowan Old Style", Charter, Georgia, "Liberation Serif", serif;

  --navy: #0e2a3d;
  --desk: light-dark(#f5f3ee, #0b1218);

  /* Each of these means the same thing in every drawing. */
  --ready: light-dark(#17795a, #4cc79a);
  --renewal: light-dark(#a85f00, #f0b04c);
  --renewal-fill: light-dark(#e59a24, #d9972f);
  --aboard: light-dark(#2c5f94, #7fb0e6);
  --leave: light-dark(#a9c8e6, #36597d);
  --booked: light-dark(#74489d, #bd9be0);
  --expiry: light-dark(#c0362c, #ff8578);
}

:root:has(:modal) { overflow: hidden; }
body { min-height: 100dvh; background: var(--desk); }

.masthead {
  display: flex; flex-wrap: wrap; align-items: center; gap: 0 2.5rem;
  min-height: 3.5rem; padding: 0 1.5rem; background: var(--navy); color: #fff;
}
.masthead .name { display: flex; align-items: center; gap: .6rem; font: 700 1.25rem/3rem var(--font-heading); }
.masthead .name svg { color: #f0b04c; }
.masthead .today { margin: 0 0 0 auto; font-size: .875rem; color: #b9cbd8; }
.masthead [role=tablist] { align-self: stretch; border: 0; box-shadow: none; }
.masthead [role=tab] { height: auto; font-size: .95rem; color: #b9cbd8; outline-color: #fff; }
.masthead [role=tab]:is(:hover, [aria-selected=true]) { color: #fff; }
.masthead [role=tab][aria-selected=true] { box-shadow: inset 0 -3px #f0b04c; }
.masthead .troubled {
  min-width: 1.25rem; padding: 0 .35rem; border-radius: 1rem; background: #f0b04c; color: var(--navy);
  font-size: .75rem; font-weight: 700; line-height: 1.25rem; text-align: center;
}

main { max-width: 90rem; margin: 0 auto; padding: 1.5rem; }
main > .alert { margin-bottom: 1rem; }
main > [role=tabpanel] { margin: 0; padding: 0; }

@media (width < 40rem) {
  .masthead { justify-content: space-between; column-gap: .5rem; padding: 0 .75rem; }
  .masthead .name { gap: .4rem; font-size: 1.05rem; }
  .masthead [role=tab] { font-size: .875rem; }
  .masthead .today { display: none; }
  main { padding: 1rem .75rem; }
}

/* A second, smaller line in a table's cell. */
td .note { display: block; font-size: .75rem; font-weight: 400; line-height: 1.2; }
td .note:not(.danger) { color: var(--muted-foreground); }

/* A button that removes something stands away from Save. */
footer .apart { margin-inline-end: auto; }
