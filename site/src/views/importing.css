.refusal { width: min(40rem, 100vw - 1rem); max-width: none; overflow-wrap: anywhere; }

.mistakes {
  max-height: 55vh;
  margin: 0.6rem 0;
  padding: 0.4rem 0;
  overflow-y: auto;
  border-block: 1px solid var(--border);
  list-style: none;
}

.mistakes li { margin: 0; }
