.refusal { width: min(40rem, 100vw - 1rem); max-width: none; overflow-wrap: anywhere; }
.mistakes { max-height: 55vh; margin: 0; padding: 0; overflow-y: auto; list-style: none; }
.mistakes li { margin: 0; padding-block: 0.2rem; }
