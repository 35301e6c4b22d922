.workbench { flex: 1; min-height: 0; }
.printout { display: flex; height: 100%; }
.printout > section { display: flex; flex: 1; flex-direction: column; min-width: 0; }

aside {
  display: flex;
  flex: none;
  flex-direction: column;
  width: clamp(270px, 23vw, 360px);
  border-left: 1px solid var(--border);
  font-size: 13px;
}

.topics { flex: none; margin: 0; padding: 6px 12px 0; }
.panel { flex: 1; min-height: 0; margin: 0; padding: 12px; overflow: auto; }

/* On a phone, the page scrolls from the report to its checks, and then to the table. */
@media (max-width: 800px) {
  .workbench { flex: none; height: 1240px; }
  .printout { flex-direction: column; }
  .printout > section { min-height: 0; }
  aside { width: auto; height: 300px; border-top: 1px solid var(--border); border-left: 0; }
}
