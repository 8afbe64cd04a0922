.row-title { display: flex; gap: 0.5rem; align-items: center; }
select { width: 6.8rem; font-size: 0.82rem; }
select, dt { border: 1px solid transparent; border-radius: 6px; box-shadow: none; font-weight: 600; }

.pairing-stack { background-color: var(--success-soft); color: var(--success); }
.pairing-separate { background-color: var(--warning-soft); color: var(--warning); }
.pairing-exclusive { border: 1px dashed var(--input); background-color: var(--card); color: var(--muted-foreground); }

dl { display: flex; flex-wrap: wrap; gap: 0.4rem 1.25rem; margin: 0.9rem 0 0; font-size: 0.78rem; }
dl div { display: flex; gap: 0.4rem; align-items: center; }
dt { padding: 0 0.4rem; font-size: inherit; }
dd { margin: 0; color: var(--muted-foreground); }
