.welcome {
  display: grid;
  grid-template-columns: minmax(0, 1fr) auto;
  align-items: center;
  gap: 40px 56px;
  width: 100%;
  max-width: 1020px;
  margin: auto;
  padding: 32px 20px;
}

header { display: grid; gap: 18px; }
header > * { margin: 0; }
h1 { font-size: clamp(32px, 5vw, 48px); line-height: 1.08; letter-spacing: -0.03em; }
header p { font-size: 17px; }
.name { display: flex; align-items: center; gap: 8px; color: var(--primary-text); font-weight: 600; }
section { grid-column: 1 / -1; }

.illustration { display: grid; justify-items: center; gap: 12px; }

/* Continuous paper, with its green bars and a row of holes down each side. */
.fanfold {
  --hole: radial-gradient(circle, var(--accent) 4px, transparent 4.5px);
  padding: 24px 40px;
  border: 1px solid var(--border);
  background:
    var(--hole) left top / 28px 24px repeat-y,
    var(--hole) right top / 28px 24px repeat-y,
    linear-gradient(transparent 50%, var(--green-bar) 0) center top / calc(100% - 56px) 48px repeat-y,
    var(--paper);
  box-shadow: 0 12px 28px -14px rgb(0 0 0 / 0.3);
  font: 15px/24px var(--font-print);
  white-space: pre;
  rotate: -1.5deg;
}

.perforation { height: 12px; margin: 0 -40px 12px; border-bottom: 1px dashed var(--input); }

mark {
  padding: 0;
  border-radius: 2px;
  background: var(--role-tint);
  box-shadow: 0 0 0 2px var(--role-tint);
  color: var(--role-ink);
  font-weight: 600;
}

.joined { display: flex; border: 1px solid var(--input); border-radius: 8px; background: var(--card); font-size: 12px; }
.joined span { padding: 10px; word-spacing: 2px; }
.joined span + span { border-left: 1px solid var(--border); }

@media (max-width: 800px) {
  .welcome { grid-template-columns: minmax(0, 1fr); }
  .joined { font-size: 11px; }
  .joined span { padding: 8px; }
}
