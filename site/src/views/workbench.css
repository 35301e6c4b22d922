.workbench { flex: 1; min-height: 0; }
.printout { display: flex; height: 100%; }
.printout > section { display: flex; flex: 1; flex-direction: column; min-width: 0; }

aside {
  display: flex;
  flex: none;
  flex-direction: column;
  width: 330px;
  border-left: 1px solid var(--border);
  font-size: 13px;
}

.topics { flex: none; margin: 0; padding: 6px 12px 0; }
.panel { flex: 1; min-height: 0; margin: 0; padding: 12px; overflow: auto; }
