.speaker-maps {
  display: grid;
  grid-template-columns: repeat(auto-fill, minmax(min(20rem, 100%), 1fr));
  gap: 1.25rem;
  padding: 0;
  list-style: none;
}

header { margin-block-end: 0.75rem; }
li { margin: 0; }
p { margin-block: 0.35rem 0; }
p a { color: inherit; }
small { color: var(--muted-foreground); }
.departure { font-size: 0.9rem; font-weight: 600; }
blockquote { margin: 0.35rem 0 0; font-size: 0.9rem; white-space: pre-line; overflow-wrap: anywhere; }
.legend { margin-block: 0 0.75rem; }
.legend i { width: 1.1rem; height: 4px; border-radius: 2px; }
.legend .own { height: 2px; background: #201e1c; outline: 2px solid #fff; }

/* Round white or black, the core's border runs along the chart's very edge. */
li > :global(svg) { overflow: visible; }
