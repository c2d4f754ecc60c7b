ol { columns: 20rem; column-gap: 3rem; margin: 0; padding-left: 1.3rem; }
li { margin: 0 0 0.5rem; line-height: 1.35; break-inside: avoid; }
