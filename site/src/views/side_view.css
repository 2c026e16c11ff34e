figure { margin: 0; overflow: hidden; border-radius: 10px; background: var(--panel) }
canvas { display: block; width: 100%; height: auto }

figcaption {
  display: flex;
  align-items: center;
  justify-content: space-between;
  height: 44px;
  margin: 0;
  padding: 0 14px;
  color: var(--muted-foreground);
  font-size: 12.5px;
  line-height: 1.3;
}

.amount { display: grid; flex: 1 }
b { color: var(--water); font-weight: 500; font-variant-numeric: tabular-nums }
