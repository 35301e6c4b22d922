.results { display: flex; flex-direction: column; height: 100%; background: var(--background); }
.waiting { margin: auto; padding: 32px 16px; text-align: center; }

header { display: flex; flex: none; flex-wrap: wrap; align-items: center; gap: 8px 16px; padding: 8px 12px; }
h2 { margin: 0; font-size: 15px; white-space: nowrap; }

.sums { display: flex; flex: 1 1 auto; flex-wrap: wrap; gap: 0 16px; margin: 0; font-size: 13px; }
.sums div { display: flex; gap: 6px; }
.sums dt { color: var(--muted-foreground); font-weight: 400; }
.sums dd { margin: 0; font-weight: 600; font-variant-numeric: tabular-nums; }

.rows { flex: 1; min-height: 0; margin: 0; border-inline: 0; border-radius: 0; font-size: 13px; }
.rows { scroll-padding: 32px 12px 0; }
.rows :global(:is(td, th)) { height: 30px; padding-block: 3px; white-space: normal; }
/* The data table indents text that follows a number, which would part it from its title. */
.rows :global(tbody tr > td + td) { padding-inline-start: 12px; }
.rows :global(tbody tr) { cursor: pointer; }
.rows :global(tr[aria-current="true"]) { --row-background: var(--chosen-record); }
.filled { color: var(--muted-foreground); font-style: italic; }
.source { font-size: 12px; font-variant-numeric: tabular-nums; }

th { position: sticky; top: 0; z-index: 2; background: var(--background); }
th button { display: inline; width: auto; font: inherit; color: inherit; }
th.amounts { text-align: right; }
th[aria-sort="ascending"] button::after { content: " ↑"; }
th[aria-sort="descending"] button::after { content: " ↓"; }
