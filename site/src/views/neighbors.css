p { margin-block: 0.75rem; font-size: 0.85rem; }
