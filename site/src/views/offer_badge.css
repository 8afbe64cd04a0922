.offer-badge {
  display: inline-grid;
  flex: none;
  place-items: center;
  width: var(--badge-size, 1.4rem);
  height: var(--badge-size, 1.4rem);
  border-radius: 50%;
  background: var(--offer);
  color: var(--on-offer);
  font: 700 calc(var(--badge-size, 1.4rem) * 0.58) / 1 var(--font-sans);
  print-color-adjust: exact;
}

.offer-badges { --badge-size: 1.25rem; display: inline-flex; gap: 0.2rem; vertical-align: middle; }
