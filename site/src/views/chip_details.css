.chip-details { display: grid; grid-template-columns: auto 1fr; gap: 1.1rem; min-height: 8.5rem; }
.chip-details > :global(.swatch) { width: 5rem; height: 6.6rem; border-radius: 10px; }
dl { display: grid; grid-template-columns: auto 1fr; gap: 0.15rem 1rem; margin: 0.5rem 0 0; }
dt { margin: 0; color: var(--muted-foreground); font-weight: 400; }
dd { margin: 0; font-weight: 600; }

.disputes { display: flex; flex-wrap: wrap; gap: 0.25rem; }
.disputes button { display: grid; justify-items: center; gap: 0; width: auto; padding: 0.4rem 0.55rem; border-radius: 8px; }
.disputes button[aria-pressed="true"] { background: var(--muted); }
.disputes :global(.swatch) { width: 2.4rem; height: 1.9rem; }
p { margin-block: 0.4rem 0; font-size: 0.85rem; }
