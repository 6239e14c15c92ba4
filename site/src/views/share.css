.desk { display: grid; grid-template-columns: 19rem minmax(0, 1fr); align-items: start; gap: 2rem; }
.desk .stack { --gap: 0.7rem; }
.desk .stack > button { width: 100%; }
.desk p { font-size: 0.85rem; }
.desk h2 { margin-block-start: 0.5rem; font-size: 1.05rem; }
.sheet { width: 100%; background: #fff; border-radius: 4px; box-shadow: 0 1px 3px #0003, 0 10px 30px #0001; }

@media (max-width: 860px) {
  .desk { grid-template-columns: minmax(0, 1fr); }
}
