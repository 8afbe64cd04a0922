@import "stet/look";

@palette { color: #0f766e; gray: warm; buttons: ink }

:root {
  --font-heading: "Iowan Old Style", "Palatino Linotype", Georgia, serif;
  --radius: 8px;
}

h1, h2, h3, p { margin: 0; }
h2 { font-family: var(--font-heading); }

@media screen {
  body { min-height: 100dvh; background: light-dark(#f4f0e8, #141311); }
}

@media print {
  .screen-only { display: none !important; }
}

.panel {
  min-width: 0;
  padding: 0.9rem 1rem;
  border: 1px solid var(--border);
  border-radius: 12px;
  background: var(--card);
}

tr:has(.loss) { --row-background: var(--destructive-soft); }

/* A section's title and its sentence, with any buttons beside them. */
.heading { display: flex; gap: 0.5rem; align-items: center; margin-bottom: 0.75rem; }
.heading hgroup { flex: 1; margin: 0; }
.heading h2 { font-size: 1.2rem; }
.heading hgroup p { margin: 0; color: var(--muted-foreground); font-size: 0.82rem; }
.heading.wraps { flex-wrap: wrap; }
.heading.wraps hgroup { flex-basis: 20rem; }

/* The dialogs that edit something. Their buttons stay in view while the form scrolls. */
dialog.editor { width: min(42rem, 100vw - 1rem); max-width: none; padding-bottom: 0; }
.editor form { max-width: none; }
.editor .advice { flex: 1 1 auto; }
.editor .advice:not(:empty) { flex-basis: 14rem; }
.editor .alert { flex-basis: 100%; }
.fields { display: flex; flex-wrap: wrap; gap: 0.5rem 0.75rem; align-items: start; }
.fields > label { flex: 1 1 8rem; min-width: 0; }

.editor footer {
  position: sticky;
  bottom: 0;
  align-items: center;
  margin: 0;
  padding-block: 0.75rem;
  border-top: 1px solid var(--border);
  background: var(--popover);
}

/* The offers' colors leave out red, which always means "below cost". */
[class*="color-"] {
  --on-offer: light-dark(#fff, #141311);
  --offer-tint: color-mix(in srgb, var(--offer) 11%, transparent);
}

.color-teal { --offer: light-dark(#0b8074, #4fd1c0); }
.color-amber { --offer: light-dark(#a86400, #f2b544); }
.color-violet { --offer: light-dark(#7c4ddb, #b79cff); }
.color-blue { --offer: light-dark(#1673c7, #6db8ff); }
.color-pink { --offer: light-dark(#be3690, #f592d0); }
.color-green { --offer: light-dark(#4d7c0f, #a3d65c); }
.color-brown { --offer: light-dark(#7a563c, #cfab8e); }
.color-slate { --offer: light-dark(#4b5b70, #a9b8cc); }
