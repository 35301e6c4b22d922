.sheet {
  flex: 1;
  min-height: 0;
  overflow: auto;
  background: var(--paper);
  scroll-padding-block: 96px 60px;
}

.paper {
  position: relative;
  width: calc(var(--margin) + var(--characters) * var(--character));
  min-width: 100%;
}

.lines { padding-block: 4px 12px; outline: none; }

.line {
  --line-color: var(--paper);
  display: flex;
  height: 20px;
  line-height: 20px;
  background: var(--line-color);
  cursor: pointer;
}

.line:is(.role-heading, .role-subheading, .role-total) {
  --line-color: color-mix(in oklab, var(--role-tint) 70%, var(--paper));
}

.line:is(.role-header, .role-footer, .role-note) .print { color: var(--muted-foreground); }
.line.unrecognized { --line-color: color-mix(in oklab, var(--warning-soft) 70%, var(--paper)); }
.line.barred { --line-color: var(--green-bar); }
.line:hover { --line-color: var(--accent); }
.line.chosen { --line-color: var(--chosen-record); }

.line[aria-selected="true"] { position: relative; }

.line[aria-selected="true"]::after {
  content: "";
  position: absolute;
  inset: -1px 0;
  z-index: 3;
  border: 2px solid var(--foreground);
  border-radius: 3px;
  pointer-events: none;
}

.lines:focus-visible .line[aria-selected="true"]::after { border-color: var(--ring); }

/* The dot is a tractor-feed hole. */
.margin {
  position: sticky;
  left: 0;
  z-index: 2;
  display: flex;
  flex: none;
  align-items: center;
  gap: 8px;
  width: var(--margin);
  background: radial-gradient(circle at 10px 50%, var(--border) 3px, transparent 3.5px) var(--line-color);
  user-select: none;
}

.line-number {
  width: 46px;
  font: 11px var(--font-print);
  color: var(--muted-foreground);
  text-align: right;
}

/* The spacing makes each character exactly as wide as the ruler expects, in any monospaced font. */
.print {
  position: relative;
  font: 13px/20px var(--font-print);
  font-variant-ligatures: none;
  letter-spacing: calc(var(--character) - 1ch);
  white-space: pre;
}

/* An edge is faint, except on the lines that it really cuts. */
.after-edge { display: inline-block; box-shadow: -1px 0 color-mix(in oklab, var(--role-ink) 60%, transparent); }
.left-out { color: var(--muted-foreground); }

/* A cut covers the character on each side of the edge. */
.cut {
  position: absolute;
  inset-block: 1px;
  left: calc((var(--at) - 1) * var(--character));
  width: calc(2 * var(--character));
  border-radius: 3px;
  background: color-mix(in oklab, currentColor 25%, transparent);
  outline: 1.5px solid;
}

.through-number { color: var(--destructive); }
.through-word { color: var(--warning-mark); }

@media (max-width: 800px) {
  .margin { padding-left: 4px; background: var(--line-color); }
  .line-number { display: none; }
}
