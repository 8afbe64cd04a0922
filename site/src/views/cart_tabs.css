.cart-tabs { flex-wrap: wrap; gap: 0.5rem; overflow: visible; border: 0; box-shadow: none; }

.cart-tabs :global([role="tab"]) {
  height: auto;
  margin: 0;
  padding: 0.4rem 0.8rem;
  border: 1px solid var(--border);
  border-radius: var(--radius);
}

.cart-tabs :global([aria-selected="true"]) {
  border-color: var(--foreground);
  background: var(--card);
  box-shadow: 0 0 0 1px var(--foreground);
}

.cart-summary { display: grid; line-height: 1.3; text-align: start; }
strong { max-width: 12rem; overflow: hidden; text-overflow: ellipsis; }
small, .danger { display: flex; align-items: center; }
small { gap: 0.5rem; font-variant-numeric: tabular-nums; }
.danger { gap: 0.2rem; }
