.unread { display: flex; flex-wrap: wrap; gap: 0.5rem; align-items: center; margin: 0.75rem 1.25rem 0; }
.unread p { flex: 1 1 20rem; }
