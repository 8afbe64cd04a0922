/* It stays in view, since work that's done further down the page isn't being saved. */
.clash {
  position: sticky;
  top: 0;
  z-index: 5;
  display: flex;
  flex-wrap: wrap;
  gap: 0.5rem;
  align-items: center;
  margin: 0.75rem 1.25rem 0;
}

.clash p { flex: 1 1 20rem; }
