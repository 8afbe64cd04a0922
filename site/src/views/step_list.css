ol { margin: 0; padding: 0; list-style: none; }
.step { font-size: 0.85rem; overflow-wrap: anywhere; }
.step header { display: flex; gap: 0.5rem; align-items: center; }
h3 { flex: 1; font-size: 0.95rem; }
.idle h3, .result, .reason { color: var(--muted-foreground); }
.result { font-variant-numeric: tabular-nums; }
.result b { color: var(--offer); }

.detail {
  display: flex;
  flex-wrap: wrap;
  gap: 0.4rem;
  margin: 0.15rem 0 0.15rem 0.65rem;
  padding: 0.2rem 0 0.8rem 1.15rem;
  border-left: 2px solid var(--border);
}

.step:last-child .detail { padding-bottom: 0; border-color: transparent; }
.reason { flex-basis: 100%; }

.group { padding: 0.3rem 0 0.3rem 0.6rem; border: 1.5px solid transparent; border-radius: var(--radius); background: var(--offer-tint); }
.group small { display: flex; gap: 0.25rem; align-items: center; padding-right: 0.6rem; font-size: 0.7rem; font-weight: 700; }
.bundle { border-color: var(--offer); }
.skipped { border: 1px dashed var(--input); background: none; color: var(--muted-foreground); }
.token { display: inline-block; margin-right: 0.7rem; }
.token b { font-weight: 400; }
