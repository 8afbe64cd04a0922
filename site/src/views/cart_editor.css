header, .shopper { display: flex; flex-wrap: wrap; gap: 0.4rem; align-items: center; }
header { margin: -0.25rem 0 0.6rem; }

.cart-name {
  flex: 1 1 9rem;
  width: 9rem;
  margin-inline-start: -0.4rem;
  padding-inline: 0.4rem;
  background: none;
  font: 700 1.2rem var(--font-heading);
}

.cart-name:not(:hover, :focus) { border-color: transparent; box-shadow: none; }
.shopper button { border-style: dashed; border-radius: 1rem; color: var(--muted-foreground); }
.shopper [aria-pressed="true"] { border: 1px solid var(--primary); background: var(--primary); color: var(--primary-foreground); }

.finder { display: flex; flex-wrap: wrap; gap: 0.4rem 1rem; align-items: center; margin-bottom: 0.6rem; }
.finder > input { flex: 1 1 12rem; min-width: 0; }

.shelf {
  display: grid;
  grid-template-columns: repeat(auto-fill, minmax(max(5.4rem, 15%), 1fr));
  gap: 0.35rem;
  max-height: 21rem;
  margin: 0;
  padding: 0;
  overflow-y: auto;
}

.tile {
  display: grid;
  grid-template-columns: auto minmax(0, 1fr);
  grid-template-rows: auto 1fr auto;
  align-items: center;
  padding: 0.3rem 0.4rem 0.15rem;
  border: 1px solid var(--border);
  border-radius: var(--radius);
  color: var(--muted-foreground);
}

.tile.chosen { border-color: var(--input); background: light-dark(#fbf6ea, #2b2820); color: var(--foreground); }
.emoji { font-size: 1.2rem; line-height: 1.3; }
.tile small { font-size: 0.72rem; text-align: end; }
.tile strong { font-size: 0.76rem; overflow-wrap: anywhere; }
.tile strong, .stepper { grid-column: 1 / -1; }
.tile:not(.chosen) strong { font-weight: 400; }

.stepper { display: grid; grid-template-columns: repeat(3, minmax(0, 1fr)); margin-inline: -0.25rem; }
.stepper > * { min-width: 0; height: 1.6rem; min-height: 0; padding: 0; }
.stepper input { width: 100%; border-color: transparent; background: none; box-shadow: none; color: inherit; text-align: center; }
.chosen input { font-weight: 700; }
