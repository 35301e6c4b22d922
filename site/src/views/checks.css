h3 { margin: 0; font-size: 14px; }
p { margin: 2px 0 0; }

.guide { display: grid; grid-template-columns: auto 1fr; gap: 8px 10px; margin: 14px 0 0; font-size: 12px; }
.guide :is(dt, dd) { margin: 0; }

.next-month { padding: 12px; border-radius: 8px; background: var(--secondary); }
.next-month button { margin-top: 10px; border-color: var(--input); background: var(--background); }

.checks { display: grid; gap: 8px; margin: 0 0 16px; padding: 0; outline: none; list-style: none; }
li { display: grid; grid-template-columns: 16px 1fr; gap: 8px; margin: 0; padding: 4px 10px; overflow-wrap: anywhere; }
li > :global(svg) { margin-top: 2px; color: var(--tone); }

.assurance { --tone: var(--success); }
.problem, .remark { padding-block: 10px; border-radius: 8px; }
.remark { --tone: var(--muted-foreground); background: var(--secondary); }
.problem { --tone: var(--warning); background: var(--warning-soft); }
.problem.serious { --tone: var(--destructive); background: var(--destructive-soft); }
.problem :is(h3, .link) { color: var(--tone); }
.links { display: flex; flex-wrap: wrap; align-items: center; gap: 2px 10px; margin-top: 4px; }
.links .link { text-decoration: underline; }
.links .small { margin-left: auto; }
.choices { display: flex; flex-wrap: wrap; gap: 6px; margin-top: 6px; }
