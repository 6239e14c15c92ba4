.pickers { display: grid; grid-template-columns: auto 1fr; align-items: baseline; gap: 0.6rem 1rem; }
.pickers > b { font-size: 0.9rem; font-weight: 600; }

.notes { display: grid; grid-template-columns: 2fr 1fr 1fr; align-items: start; gap: 1.25rem 2rem; }
.emblem { width: 14rem; margin-block-end: 1rem; }
.notes textarea { min-height: 5rem; }
.details { display: grid; justify-items: start; gap: 0.3rem; }
.details label { width: 100%; }
.details p { margin: 0; }
.origin { font-size: 0.85rem; overflow-wrap: anywhere; }

@media (max-width: 760px) {
  .pickers, .notes { grid-template-columns: minmax(0, 1fr); }
}
