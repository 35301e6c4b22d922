.story {
  flex: none;
  max-width: none;
  margin: 0;
  padding: 6px 12px;
  border-top: 1px solid var(--border);
  color: var(--muted-foreground);
  font-size: 13px;
}

strong { color: var(--foreground); }
