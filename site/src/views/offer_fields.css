fieldset { display: grid; gap: 0.5rem; min-width: 0; margin: 0; padding: 0; border: 0; outline: 0; }
legend { margin-bottom: 0.4rem; padding: 0; font-weight: 700; }
legend small { margin-inline-start: 0.3rem; color: var(--muted-foreground); font-weight: 400; }

.kinds { display: grid; grid-template-columns: repeat(auto-fill, minmax(max(8rem, 30%), 1fr)); gap: 0.4rem; }
.kinds button { display: grid; gap: 0; justify-content: start; padding: 0.35rem 0.65rem; border: 1px solid var(--border); border-radius: var(--radius); }
.kinds [aria-pressed="true"] { border-color: var(--ring); background: var(--selected); }
.kinds small { color: var(--muted-foreground); }

.condition { display: flex; gap: 0.4rem; align-items: center; padding: 0.5rem 0.4rem 0.6rem 0.7rem; border-radius: var(--radius); background: var(--muted); }
.condition .fields { flex: 1; min-width: 0; }
.code { text-transform: uppercase; }
.adders { display: flex; flex-wrap: wrap; gap: 0.4rem; }

.partner { display: flex; gap: 0.5rem; align-items: center; }
.partner > span { flex: 1; overflow-wrap: anywhere; }
