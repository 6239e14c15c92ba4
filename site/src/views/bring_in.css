:global(dialog.bring-in):has(.preview) { width: 52rem; max-width: calc(100vw - 1.5rem); }
.preview { grid-template-columns: minmax(0, 1fr); overflow-wrap: anywhere; }
.preview p { max-width: none; margin: 0; }
h2:focus { outline: none; }
h3 { margin-block: 0 0.4rem; font-size: 1.05rem; }
ul, li:has(label) { display: grid; gap: 0.35rem; margin: 0; padding: 0; list-style: none; }
li { margin: 0; }
label { font-weight: 400; }
