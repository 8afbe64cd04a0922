ul { margin: 0; padding: 0; }

.item-row {
  display: grid;
  grid-template-columns: minmax(8.2rem, 26%) minmax(0, 1fr) 4.6rem;
  gap: 0.6rem;
  align-items: center;
  min-height: 2rem;
  margin-inline: -0.5rem;
  padding: 0.1rem 0.5rem;
  border-radius: 6px;
  font-size: 0.85rem;
}

.below-cost { background: var(--destructive-soft); }
.below-cost .price, .below-cost small { color: var(--destructive); }
.name { display: flex; gap: 0.35rem; align-items: center; min-width: 0; }
.name b { font-weight: 400; line-height: 1.15; overflow-wrap: anywhere; }
.bundled { display: flex; color: var(--offer); }
.price { display: grid; font-variant-numeric: tabular-nums; line-height: 1.15; text-align: end; }
.price small { font-size: 0.68rem; }

.bar { position: relative; display: flex; height: 1.2rem; }
.paid { border-radius: 4px 0 0 4px; background: light-dark(#ddd6c8, #4a463e); }
.below-cost .paid { background: light-dark(#f0b4ab, #7e3831); }

.bite {
  display: grid;
  place-items: center;
  container-type: inline-size;
  background: var(--offer);
  box-shadow: inset 1px 0 var(--card);
  color: var(--on-offer);
  font-size: 0.7rem;
  font-weight: 700;
  line-height: 1;
}

@container (max-width: 0.7rem) {
  .bite span { display: none; }
}

.cost, .legend i { width: 3px; border-radius: 2px; background: var(--foreground); }
.cost { position: absolute; inset-block: -3px; margin-left: -1.5px; outline: 1px solid var(--card); }
.legend { display: flex; gap: 0.35rem; color: var(--muted-foreground); font-size: 0.76rem; }

@media (prefers-reduced-motion: no-preference) {
  .bar > * { transition: width 0.25s, left 0.25s; }
}
