.verdict { margin-block: 0.9rem 0.5rem; font-weight: 600; }
ul { margin: 0; padding: 0; }

.ending {
  display: grid;
  grid-template-columns: minmax(8.5rem, max-content) minmax(0, 1fr) minmax(4.5rem, max-content) 5.5rem 7.5rem;
  gap: 0.2rem 0.75rem;
  align-items: center;
  padding: 0.25rem 0.5rem;
  border-radius: 6px;
}

.current { background: var(--selected); }
.current button { background: none; color: var(--foreground); font-weight: 700; opacity: 1; }
.track span { display: block; height: 0.7rem; border-radius: 3px; background: light-dark(#ddd6c8, #4a463e); }
.current .track span { background: var(--ring); }
b { font-variant-numeric: tabular-nums; text-align: end; }

@media (max-width: 600px) {
  .ending { grid-template-columns: minmax(0, 1fr) auto 7.5rem; }
  .track, small:empty { display: none; }
  small { order: 1; }
}
