.picker { display: grid; flex: 2 1 14rem; gap: 0.35rem; align-content: start; min-width: 0; }
.picker > span { font-weight: 500; }
