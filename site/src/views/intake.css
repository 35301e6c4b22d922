form { max-width: none; --gap: 12px; }

textarea {
  field-sizing: fixed;
  width: 100%;
  height: 140px;
  background: var(--paper);
  font: 13px/20px var(--font-print);
}

textarea::placeholder { white-space: normal; }
.open-dialog { width: min(44rem, 100vw - 2rem); max-width: none; }
footer { align-items: center; justify-content: space-between; }
