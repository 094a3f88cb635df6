.bottles { display: flex; flex: 1; flex-direction: column; min-height: 0; }

.stand {
  display: grid;
  grid-template: minmax(0, 1fr) / repeat(3, minmax(0, 1fr));
  flex: 1;
  min-height: 9.5rem;
  max-height: 24rem;
}

.place { display: grid; grid-template-rows: minmax(0, 1fr) auto; }

.flask { position: relative; width: 100%; height: 100%; border-radius: 10px 10px 0 0; }
.flask:hover { background: #fff1; }
.flask[aria-pressed="true"] { background: linear-gradient(#e6bd6a08, #e6bd6a38); }

.flask :global(canvas) {
  position: absolute;
  inset: 0;
  width: 100%;
  height: 100%;
  object-fit: contain;
  object-position: bottom;
}

.letter {
  position: absolute;
  top: 0.3rem;
  left: 0.5rem;
  font: 1.05rem var(--font-heading);
  color: var(--muted-foreground);
}

[aria-pressed="true"] .letter, .in-use { color: var(--brass); }

.ledge {
  display: grid;
  place-items: center;
  height: 2.9rem;
  border-top: 5px solid var(--wood-edge);
  background: var(--wood);
}

.place:first-child .ledge { border-radius: 4px 0 0 8px; }
.place:last-child .ledge { border-radius: 0 4px 8px 0; }
.ledge button { border-color: #fff3; background: #0004; touch-action: manipulation; }
.in-use { font: italic 0.95rem var(--font-heading); }

.label {
  display: grid;
  gap: 0.45rem;
  margin-top: 0.75rem;
  padding: 0.6rem 0.8rem 0.7rem;
  border: 1px solid #fff2;
  border-radius: 8px;
  background: #0003;
}

.heading { display: flex; align-items: center; gap: 0.3rem; }
.heading button { padding-inline: 0.4rem; }
.part[aria-pressed="true"] { border-color: var(--brass); background: #e6bd6a38; color: var(--brass); }
h3 { margin: 0 auto 0 0; font-size: 1.2rem; font-weight: 400; white-space: nowrap; }

.contents {
  min-height: 2.6em;
  margin: 0;
  font-size: 0.85rem;
  line-height: 1.3;
  color: var(--muted-foreground);
}

label { display: flex; align-items: center; gap: 0.6rem; font-size: 0.85rem; }
input { flex: 1; min-width: 0; --primary: var(--water); }
.water { width: 3.2rem; font-variant-numeric: tabular-nums; text-align: end; white-space: nowrap; }
