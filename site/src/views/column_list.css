section { display: grid; gap: 4px; margin-bottom: 16px; }
header { display: flex; align-items: center; justify-content: space-between; margin-bottom: 2px; }
h3 { margin: 0; }
.column { display: grid; grid-template-columns: 1fr 100px auto; align-items: center; gap: 4px; }
.column > :is(input, select) { min-width: 0; height: 30px; min-height: 0; padding-block: 0; font-size: 13px; }
.column label { grid-column: 2 / -1; margin-bottom: 2px; font-size: 13px; font-weight: 400; }
