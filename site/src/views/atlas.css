.atlas-columns { display: grid; grid-template-columns: 2fr minmax(19rem, 1fr); gap: 2.5rem; }

.unlabeled { max-width: none; margin-block: 0.6rem 0; overflow-wrap: anywhere; }

.chip-words {
  display: flex;
  flex-wrap: wrap;
  align-items: center;
  gap: 0.25rem 0.9rem;
  max-width: none;
  min-height: 1.8rem;
  margin-block: 0.4rem 0;
  font-size: 0.9rem;
}

.word-cards {
  display: grid;
  grid-template-columns: repeat(auto-fill, minmax(min(18rem, 100%), 1fr));
  gap: 0.6rem;
  padding: 0;
}

.word-card {
  position: relative;
  display: grid;
  grid-template-columns: 4rem 1fr;
  align-items: center;
  gap: 0.85rem;
  margin: 0;
  padding: 0.65rem 0.8rem;
  background: var(--card);
  border: 1px solid var(--border);
  border-radius: 12px;
}

.word-card > div { display: grid; line-height: 1.35; }
.word-card:hover { border-color: var(--input); }
.word-card .term { font-size: 1.25rem; text-decoration: none; }

/* The word's link covers its whole card. */
.word-card .term::after { content: ""; position: absolute; inset: 0; }
.word-card small { color: var(--muted-foreground); }
.findings li > div { display: grid; }

@media (max-width: 860px) {
  .atlas-columns { grid-template-columns: 1fr; }
}
