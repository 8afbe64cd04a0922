.loss { color: var(--destructive); font-weight: 700; }
.link { height: auto; font-size: 0.82rem; text-align: start; white-space: normal; }
