.cart-bar { display: flex; flex-wrap: wrap; gap: 0.5rem; align-items: center; margin-bottom: 1rem; }
.cart-bar > :global([role="tablist"]) { display: contents; }
.trial { display: grid; grid-template-columns: minmax(0, 1fr); gap: 1rem; align-items: start; }

@media screen and (min-width: 1180px) {
  .trial { grid-template-columns: minmax(0, 1fr) clamp(17rem, 21vw, 20rem); }
}
