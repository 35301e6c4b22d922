@import "stet/look";

@palette { color: #1f7a55; gray: warm }

:root {
  --font-print: ui-monospace, "SF Mono", "Cascadia Mono", Menlo, Consolas, "DejaVu Sans Mono", monospace;
  --paper: light-dark(#fffef9, #181a18);
  --green-bar: light-dark(#e6f4e6, #1e2d23);
  --chosen-record: light-dark(#c3e9cc, #28503a);

  /* The sheet's margin, and the width of a printed character. */
  --margin: 148px;
  --character: 8px;
}

.app { display: flex; flex-direction: column; height: 100dvh; }

/* A role has the same colors wherever it's shown. */
.role-header, .role-footer, .role-note { --role-tint: var(--secondary); --role-ink: var(--muted-foreground); }
.role-heading { --role-tint: light-dark(#e9e2fb, #352c52); --role-ink: light-dark(#5b3bab, #c9b8fa); }
.role-subheading { --role-tint: light-dark(#dfebfc, #22344f); --role-ink: light-dark(#1f559f, #a7c8f7); }
.role-detail { --role-tint: light-dark(#d7efda, #1f3d2a); --role-ink: light-dark(#1a6338, #9bdcb0); }
.role-second_line { --role-tint: light-dark(#e9efc6, #353a17); --role-ink: light-dark(#535f0c, #cfdc86); }
.role-wrap { --role-tint: light-dark(#d5f0ee, #1a3b3b); --role-ink: light-dark(#0e6261, #8fdad6); }
.role-total { --role-tint: light-dark(#fae3f0, #48263a); --role-ink: light-dark(#962a66, #f2b0d4); }
.role-none { --role-tint: light-dark(#fde8b8, #4a3812); --role-ink: light-dark(#7a4b00, #f5cd78); }

.tag {
  padding-inline: 6px;
  border-radius: 4px;
  background: var(--role-tint);
  color: var(--role-ink);
  font-size: 11px;
  font-weight: 600;
  line-height: 16px;
}

.tag.example { background: var(--role-ink); color: var(--background); }

@media (max-width: 800px) {
  :root { --margin: 96px; }
  .app { height: auto; min-height: 100dvh; }
}
