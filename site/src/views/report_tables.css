.named { display: inline-flex; gap: 0.4rem; align-items: center; }
.loss { color: var(--destructive); font-weight: 700; }
.link { height: auto; text-align: start; white-space: normal; overflow-wrap: anywhere; }
