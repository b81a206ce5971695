.career { display: grid; grid-template-columns: auto minmax(0, 1fr); gap: .3rem .75rem; align-items: center; }
small, .scale, .legend { font-size: .75rem; color: var(--muted-foreground); }

.lane { position: relative; height: 1.9rem; border-radius: 4px; background: var(--muted); }
.contract { top: .3rem; height: 1rem; min-width: 2px; border-radius: 3px; box-shadow: 0 0 0 1px var(--muted); }
.lane .repeated { top: 1.4rem; height: .35rem; min-width: 4px; }

.type-oil_tanker { background: light-dark(#1f4e79, #6ea8e0); }
.type-chemical_tanker { background: light-dark(#2aa3a8, #55d0cf); }
.type-gas_carrier { background: light-dark(#8462c4, #b49af0); }
.type-bulk_carrier { background: light-dark(#a9784b, #d2a679); }
.type-container_ship { background: light-dark(#7a9a2e, #b0cf62); }
.type-car_carrier { background: light-dark(#7c8791, #9aa6b1); }
.repeated { background: var(--expiry); }

.scale { position: relative; grid-column: 2; height: 1.1rem; }
.year { height: .3rem; border-left: 1px solid var(--input); line-height: 1.5rem; }

.legend { display: flex; grid-column: 1 / -1; flex-wrap: wrap; justify-content: end; gap: .2rem 1rem; margin: 0; padding: 0; }
.legend li { display: flex; align-items: center; gap: .35rem; margin: 0; }
.legend i { width: .8rem; height: .6rem; border-radius: 2px; }
.legend .repeated { height: .3rem; border-radius: 0; }
