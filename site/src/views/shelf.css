.shelf {
  display: grid;
  grid-auto-flow: column;
  grid-auto-columns: minmax(0, 1fr);
  gap: 0.25rem;
  border-bottom: 7px solid var(--wood-edge);
  border-radius: 0 0 4px 4px;
  box-shadow: 0 9px 10px -6px #000a;
}

.pot {
  display: flex;
  align-items: center;
  justify-content: center;
  gap: 0.5rem;
  padding: 0.2rem 0.4rem 0;
  border-radius: 8px 8px 0 0;
  color: var(--muted-foreground);
}

.pot:hover { background: #fff1; }

.pot[aria-pressed="true"] {
  background: linear-gradient(#e6bd6a08, #e6bd6a38);
  color: var(--foreground);
}

.pot :global(canvas) { flex: none; width: 3.1rem; }

.name {
  display: grid;
  gap: 0.3rem;
  width: 4.9rem;
  padding-top: 0.8rem;
  font: 1rem/1 var(--font-heading);
  text-align: start;
  white-space: nowrap;
}

.name small { font: italic 0.8rem/0.6 var(--font-heading); }

@container (max-width: 36rem) {
  .pot { flex-direction: column-reverse; gap: 0; padding-inline: 0; }
  .pot :global(canvas) { width: 2.3rem; }

  .name {
    width: 4.3rem;
    height: 1.9rem;
    padding-top: 0.2rem;
    font-size: 0.88rem;
    text-align: center;
  }
}
