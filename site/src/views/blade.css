.reach {
  --paper-width: min(47cqw, 11.75cqh);
  position: absolute;
  left: 50%;
  width: calc(var(--paper-width) * 1.5);
  translate: -50%;
  border-radius: 4px;
  cursor: crosshair;
  touch-action: none;
  user-select: none;
}

.reach * { pointer-events: none; }

.cut-line {
  position: absolute;
  inset-inline: 0;
  height: 2px;
  margin-bottom: -1px;
  background: repeating-linear-gradient(90deg, #111 0 5px, #fff 5px 9px);
}

.cut-line :global(svg) {
  position: absolute;
  top: -9px;
  left: -20px;
  width: 20px;
  height: 20px;
  color: var(--brass);
}

.selection {
  position: absolute;
  inset-inline: 0;
  border-inline: 2px solid var(--brass);
  background: #e6bd6a14;
}

.loupe {
  position: absolute;
  top: 50%;
  left: calc(100% + 0.6rem);
  display: grid;
  grid-template-columns: auto 1fr;
  align-items: center;
  gap: 0.2rem 0.45rem;
  width: 7.8rem;
  padding: 0.5rem 0.6rem;
  translate: 0 -50%;
  border-radius: 8px;
  background: var(--paper);
  color: var(--paper-ink);
  box-shadow: 0 4px 16px #000a;
}

.loupe.on-left { left: auto; right: calc(100% + 1.5rem); }
.loupe small { grid-column: 1 / -1; font-size: 0.78rem; line-height: 1.25; color: inherit; }
.loupe small span { display: block; }
.loupe .suits { font-weight: 600; color: #1c6b3c; }
.drop { width: 1.5rem; height: 1.5rem; border-radius: 50%; box-shadow: inset 0 0 0 1px #0003; }
