progress { width: 8rem; }
.stale { opacity: 0.5; }
.scope { max-width: 48rem; }
