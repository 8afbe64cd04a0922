.offers :global(ul) { display: grid; gap: 0.5rem; margin: 0; padding: 0; }

.offers :global(li) {
  gap: 0;
  min-width: 0;
  padding: 0.5rem 0.75rem 0.6rem 0.1rem;
  border: 1px solid var(--border);
  border-radius: 10px;
  background: var(--card);
}

.offer { display: grid; flex: 1; gap: 0.3rem; min-width: 0; font-size: 0.84rem; overflow-wrap: anywhere; }
.offer header { display: flex; gap: 0.45rem; align-items: center; }
h3 { flex: 1; font-size: 0.95rem; }
.off { color: var(--muted-foreground); filter: grayscale(1); }
.off h3 { text-decoration: line-through; }

.limit { font-weight: 600; }

.condition {
  justify-self: start;
  padding: 0.05rem 0.45rem;
  border: 1px dashed var(--offer);
  border-radius: 5px;
  background: var(--offer-tint);
  font-size: 0.76rem;
}

footer {
  --badge-size: 1rem;
  display: flex;
  flex-wrap: wrap;
  gap: 0.2rem 0.6rem;
  margin-top: 0.15rem;
  color: var(--muted-foreground);
  font-size: 0.72rem;
}

.partners { display: inline-flex; flex-wrap: wrap; gap: 0.18rem; align-items: center; }

.tip { margin-top: 0.75rem; color: var(--muted-foreground); font-size: 0.82rem; }

@media (width < 860px) {
  .folded > :global(:not(header)), .folded hgroup p { display: none; }
  .folded .heading { margin: 0; }
}

@media (width >= 860px) {
  .offers { position: sticky; top: 0.5rem; max-height: calc(100dvh - 1rem); margin: -4px; padding: 4px; overflow-y: auto; }
  .fold { display: none; }
}
