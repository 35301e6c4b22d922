.marks { margin: 0; padding: 0; outline: none; list-style: none; }
li { display: grid; grid-template-columns: auto 1fr auto; align-items: center; gap: 2px 8px; margin: 0; padding-block: 6px; }
li + li { border-top: 1px solid var(--border); }
button { grid-row: span 2; }

.text {
  grid-column: span 2;
  overflow: hidden;
  font: 12px var(--font-print);
  text-overflow: ellipsis;
  white-space: nowrap;
}
