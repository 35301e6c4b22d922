.workbench { flex: 1; min-height: 0; }
.printout { display: flex; height: 100%; }
.printout > section { display: flex; flex: 1; flex-direction: column; min-width: 0; }
