.parts { display: grid; gap: 6px }

.part {
  border: 1px solid transparent;
  border-radius: 10px;
  background: var(--panel);
  font-size: 13px;
}

.part.selected { border-color: var(--lamp) }

.part > button {
  display: flex;
  gap: 8px;
  align-items: center;
  width: 100%;
  padding: 9px 13px;
  font-size: 15px;
}

.dot { width: 11px; height: 11px; border: 2px solid var(--muted-foreground); border-radius: 50% }
.selected .dot { border-color: var(--lamp); background: var(--lamp) }
small { color: var(--lamp); font-size: 12px }
.price { margin-left: auto; font-variant-numeric: tabular-nums }

.height {
  display: grid;
  grid-template-columns: 1fr 11.5em;
  align-items: center;
  padding: 0 13px 4px;
  text-align: right;
}

input { width: 100%; min-width: 0; min-height: 20px }
p { margin: 0; padding: 0 13px 9px; color: var(--muted-foreground); line-height: 1.4 }
.surveyor { margin-top: -7px; color: var(--lamp) }
.leak { color: var(--outlet) }
