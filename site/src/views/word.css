.title { flex: 1 1 18rem; display: grid; grid-template-columns: 4.5rem 1fr; align-items: center; gap: 1rem; }
