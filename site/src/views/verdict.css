h2 { display: flex; flex-wrap: wrap; align-items: baseline; gap: 0 1rem; }
#servers { font-size: 2.5rem; font-weight: 750; letter-spacing: -0.03em; line-height: 1.1; }
#monthly-cost { font-size: 1.25rem; font-weight: 500; color: var(--muted-foreground); }

.rack { display: grid; grid-template-columns: auto 1fr; align-items: center; gap: 0.5rem 1rem; }
.rack-label { display: grid; line-height: 1.25; }
.rack-label b { font-weight: 600; }
.rack-label small { color: var(--muted-foreground); }
.rack-label.is-limit :is(b, small) { color: var(--highlight); }

.units { display: flex; height: 3.25rem; }
.unit { position: relative; }

/* A server is a dark case with a lamp and three drive bays. */
.unit::before {
  content: "";
  position: absolute;
  inset: 0 min(2px, 8%);
  border-radius: 5px;
  background:
    radial-gradient(circle at 50% 82%, #5fe3a1 2px, transparent 3px),
    repeating-linear-gradient(#ffffff38 0 5px, transparent 5px 9px) 50% 9px / 68% 23px no-repeat,
    var(--case);
}
.unit.many::before { background: repeating-linear-gradient(90deg, var(--case) 0 5px, transparent 5px 7px); }
.unit.spare::before { border: 1.5px dashed var(--input); background: var(--hatching); }

.gauge { display: flex; height: 1.375rem; overflow: hidden; border-radius: 5px; background: var(--hatching); outline: 1px solid var(--border); outline-offset: -1px; }
.gauge span { background: var(--team); transition: width 0.25s; }

/* On a wide screen, the settings are already in sight. */
@media (width > 60rem) {
  .to-settings { display: none; }
}
