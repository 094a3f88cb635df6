.reach {
  --paper-width: min(47cqw, 11.75cqh);
  position: absolute;
  left: 50%;
  width: calc(var(--paper-width) * 1.5);
  translate: -50%;
  border-radius: 4px;
  cursor: crosshair;
  touch-action: none;
  user-select: none;
}

.reach * { pointer-events: none; }

.cut-line {
  position: absolute;
  inset-inline: 0;
  height: 2px;
  margin-bottom: -1px;
  background: repeating-linear-gradient(90deg, #111 0 5px, #fff 5px 9px);
}

.cut-line :global(svg) {
  position: absolute;
  top: -9px;
  left: -20px;
  width: 20px;
  height: 20px;
  color: var(--brass);
}

.selection {
  position: absolute;
  inset-inline: 0;
  border-inline: 2px solid var(--brass);
  background: #e6bd6a14;
}

.selection :global(.floating-panel) {
  width: max-content;
  min-width: 0;
  max-width: calc(100vw - 10px);
  max-height: none;
  padding: 0;
  border: 0;
  border-radius: 8px;
  background: var(--paper);
  box-shadow: 0 4px 16px #000a;
  animation: none;
}

.loupe {
  display: flex;
  flex-wrap: wrap;
  align-items: center;
  gap: 0 0.55rem;
  padding: 0.2rem 0.6rem;
  font-size: 1rem;
  line-height: 1.25;
  color: var(--paper-ink);
}

.reach .loupe { pointer-events: auto; }

.loupe small { font-size: 0.78rem; line-height: 1.25; color: inherit; }
.loupe .suits { font-weight: 600; color: #1c6b3c; }
.drop { width: 1.25rem; height: 1.25rem; border-radius: 50%; box-shadow: inset 0 0 0 1px #0003; }

@media (forced-colors: active) {
  .cut-line { forced-color-adjust: none; }
  .cut-line :global(svg) { color: CanvasText; }
  .drop { outline: 1px solid CanvasText; }
}
