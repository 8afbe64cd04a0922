.top-bar {
  display: flex;
  flex-wrap: wrap;
  gap: 0 1.25rem;
  align-items: center;
  padding: 0 1.25rem;
  border-bottom: 1px solid var(--border);
  background: var(--card);
}

h1 { display: flex; gap: 0.5rem; align-items: center; min-height: 3.25rem; font-size: 1.1rem; }

.screens { align-self: stretch; border: 0; box-shadow: none; }
.screens :global([role="tab"]) { height: auto; min-height: 2.5rem; }

.workspace {
  display: grid;
  grid-template-columns: minmax(0, 1fr);
  gap: 1.25rem;
  align-items: start;
  max-width: 100rem;
  margin-inline: auto;
  padding: 1rem 1.25rem 3rem;
}

@media screen and (min-width: 860px) {
  .workspace { grid-template-columns: clamp(18rem, 23vw, 21rem) minmax(0, 1fr); }
}

@media (max-width: 760px) {
  .top-bar { column-gap: 0; }
  .top-bar, .workspace { padding-inline: 0.75rem; }
  h1 { font-size: 0.95rem; }
  h1 :global(svg) { display: none; }
  .screens { order: 1; flex-wrap: wrap; gap: 0 0.4rem; justify-content: space-between; width: 100%; }
  .screens :global([role="tab"]) { margin: 0; padding-inline: 0; font-size: 0.78rem; }
}
