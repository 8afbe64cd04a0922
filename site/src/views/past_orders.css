.stale .figures { visibility: hidden; }

.summary { display: grid; min-height: 6rem; }
.summary > * { grid-area: 1 / 1; min-width: 0; }
.working { display: flex; gap: 0.5rem; align-items: center; place-self: center; }
.stats dd { font-size: 1.4rem; overflow-wrap: anywhere; }
.negative { color: var(--destructive); }

.instructions { justify-items: start; align-items: start; max-width: 42rem; }
.instructions dl { display: grid; grid-template-columns: auto 1fr; gap: 0.35rem 1rem; margin: 0; }
.instructions dt { color: inherit; font: inherit; font-weight: 700; }
.instructions dd { margin: 0; }
