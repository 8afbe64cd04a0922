aside { display: grid; gap: 0.5rem; justify-items: center; }
.paper { width: 100%; max-width: 22rem; filter: drop-shadow(0 3px 6px rgb(40 30 10 / 0.2)); }

/* A receipt is paper, so it stays light in dark mode. The mask tears its bottom edge. */
.slip {
  --badge-size: 0.9rem;
  --rule: 1px dashed #aaa294;
  color-scheme: light;
  padding: 1rem 1rem 1.5rem;
  background: #fffefa;
  color: #29251f;
  font: 0.78rem / 1.4 ui-monospace, "SF Mono", Menlo, Consolas, "Liberation Mono", monospace;
  mask: conic-gradient(from -45deg at bottom, #0000, #000 1deg 89deg, #0000 90deg) 50% / 12px 100%;
}

header, .nothing { text-align: center; overflow-wrap: anywhere; }
header { margin-bottom: 0.6rem; padding-bottom: 0.6rem; border-bottom: var(--rule); }
h2, h3 { font: inherit; letter-spacing: 0.2em; text-transform: uppercase; }
h2 { font-size: 1rem; font-weight: 700; }
h3 { padding: 0.6rem 0 0.3rem; color: #6b6457; font-size: 0.68rem; text-align: center; }
ul, dl, dd, p { margin: 0; padding: 0; }
dl { display: block; }
dt, dd { color: inherit; font: inherit; }
li { margin-bottom: 0.45rem; list-style: none; }

li p, dl div { display: flex; gap: 0.4rem; align-items: center; overflow-wrap: anywhere; }
li p > :last-child, dd { margin-inline-start: auto; white-space: nowrap; }
.goods { font-weight: 700; }
.saving { padding-inline-start: 0.5rem; color: #575145; }
.flag { margin: 0.15rem -0.35rem 0; padding: 0.1rem 0.35rem; background: #fde4df; }
.flag, .loss { color: #ab1f12; font-weight: 700; }
.totals { margin-top: 0.6rem; padding: 0.6rem 0; border-block: var(--rule); }
.to-pay { font-size: 1.1rem; font-weight: 700; }
