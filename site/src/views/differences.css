.differences { display: grid; gap: 0.75rem; }
h3 { margin: 0; font-size: 1.05rem; }

fieldset {
  display: grid;
  grid-template-columns: repeat(auto-fit, minmax(min(18rem, 100%), 1fr));
  gap: 0.5rem;
  min-width: 0;
}

.version { display: grid; align-content: start; gap: 0.35rem; padding: 0.6rem; border: 1px solid var(--border); border-radius: 10px; }
.version.chosen { border-color: var(--foreground); }
blockquote { margin: 0; font-size: 0.9rem; white-space: pre-line; }
fieldset > p { grid-column: 1 / -1; margin: 0; font-size: 0.85rem; }
