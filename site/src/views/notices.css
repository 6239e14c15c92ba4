.example {
  display: flex;
  flex-wrap: wrap;
  align-items: center;
  gap: 0.5rem 1.5rem;
  padding: 0.55rem 0.6rem 0.55rem 1rem;
  background: var(--card);
  border: 1px solid var(--border);
  border-radius: 10px;
}

.example p { flex: 1 1 20rem; max-width: none; margin: 0; font-size: 0.9rem; }
.example b { font-weight: 600; }

/* Whoever is recording has to see this, however far down the page they are. */
.unsaved { position: sticky; top: 3.75rem; z-index: 1; box-shadow: 0 2px 12px #0004; }
