.mark-bar {
  display: flex;
  flex: none;
  flex-wrap: wrap;
  align-items: center;
  gap: 4px;
  padding: 8px 12px;
  font-size: 13px;
  white-space: nowrap;
}

button {
  display: inline-flex;
  align-items: center;
  gap: 5px;
  width: auto;
  padding: 4px 8px 4px 5px;
  border: 1px solid transparent;
  border-radius: 6px;
  background: var(--role-tint);
  color: var(--role-ink);
  font-weight: 600;
}

button:enabled:hover, button[aria-pressed="true"] { border-color: currentColor; }
button:disabled { opacity: 0.75; }

kbd {
  min-width: 16px;
  padding: 0;
  border: 0;
  border-radius: 4px;
  background: var(--background);
  color: inherit;
  font: 11px/16px var(--font-print);
  text-align: center;
}

.count { font-weight: 400; font-variant-numeric: tabular-nums; }
.blank { margin-inline: auto 4px; }
.next { padding-inline: 8px; background: var(--warning-soft); color: var(--warning); }
.next:disabled { padding-inline: 2px; background: none; color: var(--muted-foreground); font-weight: 400; opacity: 1; }

@media (max-width: 1360px) {
  .mark-bar { font-size: 12px; }
  button { gap: 3px; padding-inline: 4px 5px; }
}

@media (max-width: 800px) {
  kbd { display: none; }
  .mark-bar { padding-inline: 8px; font-size: 12px; }
  button { padding: 6px; }
}
