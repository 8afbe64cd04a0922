h3 { font-size: 0.9rem; }

.missing {
  display: flex;
  flex-wrap: wrap;
  gap: 0.35rem;
  max-height: 10rem;
  margin: 0.4rem 0 0.75rem;
  padding: 0;
  overflow-y: auto;
  list-style: none;
}

.missing li { margin: 0; padding: 0.1rem 0.6rem; border: 1px solid var(--border); border-radius: var(--radius); overflow-wrap: anywhere; }
