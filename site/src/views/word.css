.title { flex: 1 1 18rem; display: grid; grid-template-columns: 4.5rem 1fr; align-items: center; gap: 1rem; }
.summary { margin: 0 0 0.5rem; max-width: none; font-weight: 600; }
.map { cursor: pointer; outline-offset: -2px; }
.map:focus:not(:focus-visible) { outline: none; }
