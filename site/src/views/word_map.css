.bar { display: flex; flex-wrap: wrap; align-items: center; gap: 0.5rem 1.5rem; margin-block-end: 0.6rem; }
.bar select { width: auto; max-width: 100%; }
.summary { margin: 0 0 0 auto; max-width: none; font-size: 0.9rem; font-weight: 600; }
.panel { margin: 0; padding: 0; }
.pens { column-gap: 0.25rem; }
.pens i { width: 1.1rem; height: 4px; border-radius: 2px; }
.pens span { margin-inline-start: auto; }

@media (max-width: 760px) {
  .summary { margin: 0; }
}
