.toolbar { display: flex; margin-inline: auto -0.5rem; }
