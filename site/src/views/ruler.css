.ruler {
  position: sticky;
  top: 0;
  z-index: 4;
  display: flex;
  height: 44px;
  border-block: 1px solid var(--border);
  background: var(--background);
  user-select: none;
}

.corner {
  flex: none;
  align-content: center;
  gap: 0;
  width: var(--margin);
  margin: 0;
  padding-inline: 12px;
  color: var(--muted-foreground);
  font-size: 11px;
  line-height: 14px;
}

.corner select { height: 22px; min-height: 0; padding-block: 0; padding-left: 6px; font-size: 12px; }
.scale { position: relative; width: calc(var(--characters) * var(--character)); }

.column {
  position: absolute;
  left: calc(var(--at) * var(--character));
  display: flex;
  align-items: center;
  width: calc(var(--span) * var(--character));
  height: 24px;
  overflow: hidden;
  background: var(--role-tint);
  color: var(--role-ink);
  font-size: 12px;
  font-weight: 600;
}

.column.left-out { background: var(--muted); color: var(--muted-foreground); font-weight: 400; }
.column span { overflow: hidden; padding-left: 6px; text-overflow: ellipsis; white-space: nowrap; }
.column button { display: flex; flex: none; order: -1; width: 12px; margin: 0 -3px 0 5px; padding: 0; opacity: 0.6; }
.column button:is(:hover, :focus-visible) { opacity: 1; }

.ticks {
  position: absolute;
  inset: 24px 0 0;
  background:
    linear-gradient(90deg, var(--input) 1px, transparent 0) 0 100% / calc(10 * var(--character)) 10px repeat-x,
    linear-gradient(90deg, var(--input) 1px, transparent 0) 0 100% / var(--character) 4px repeat-x;
  cursor: copy;
}

.new-edge {
  position: absolute;
  left: calc(var(--at) * var(--character));
  padding-inline: 4px;
  border-left: 2px solid var(--role-ink);
  background: var(--background);
  color: var(--role-ink);
  font-size: 11px;
  line-height: 18px;
  white-space: nowrap;
  pointer-events: none;
}

.edge {
  --edge-color: color-mix(in oklab, var(--role-ink) 14%, transparent);
  position: absolute;
  inset-block: 0;
  left: calc(var(--margin) + var(--at) * var(--character) - 5px);
  z-index: 5;
  width: 9px;
  background: linear-gradient(var(--edge-color) 0 0) center / 1px 100% no-repeat;
  outline: none;
  cursor: col-resize;
}

.edge:is(:hover, :focus-visible, .dragging) { --edge-color: var(--role-ink); background-size: 3px 100%; }

/* The grip stays on the ruler as the report scrolls. */
.edge::before {
  content: "";
  position: sticky;
  top: 26px;
  display: block;
  height: 18px;
  background: var(--role-ink);
  clip-path: polygon(0 0, 100% 0, 100% 65%, 50% 100%, 0 65%);
}

/* A finger takes only the grip, so that it can still scroll the report. */
@media (pointer: coarse) {
  .edge { pointer-events: none; }
  .edge::before { margin-inline: -6px; pointer-events: auto; }
}

@media (max-width: 800px) {
  .corner { padding-inline: 4px; }
}
