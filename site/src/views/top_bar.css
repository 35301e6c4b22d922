.top-bar {
  display: flex;
  flex: none;
  flex-wrap: wrap;
  align-items: center;
  gap: 6px 12px;
  padding: 8px 12px;
  border-bottom: 1px solid var(--border);
  background: var(--sidebar);
}

h1 { display: flex; align-items: center; gap: 8px; margin: 0; font-size: 15px; }
h1 :global(svg) { color: var(--primary-text); }
.report-name { flex: 1; min-width: 0; overflow: hidden; text-overflow: ellipsis; white-space: nowrap; }
.tools { display: flex; flex-wrap: wrap; align-items: center; gap: 4px; }

@media (max-width: 480px) {
  .tools > :global(button:not(.icon) svg) { display: none; }
}
