.forecast {
  position: absolute;
  inset: 12% 4px 25%;
  display: grid;
  grid-template: auto minmax(0, 1fr) / repeat(2, minmax(0, 1.7rem));
  justify-content: center;
  gap: 0.6rem min(1.5rem, 14cqw);
}

p {
  grid-column: 1 / -1;
  margin: 0 max(-0.6rem, 50% - 50cqw + 3px); /* The words keep over their own jar. */
  font: italic 0.95rem/1.2 var(--font-heading);
  text-align: center;
  color: var(--muted-foreground);
}

strong { display: block; font-style: normal; font-weight: 400; color: var(--foreground); }

.trial { position: relative; border-bottom: 6px solid; border-radius: 3px; }
.water { color: var(--water); }
.spirit { color: var(--spirit); }

.trial :global(canvas), .trial span {
  position: absolute;
  inset: 0;
  width: 100%;
  height: 100%;
  border-radius: 3px 3px 0 0;
}

.trial :global(canvas) { opacity: 0.85; }

.trial span {
  display: grid;
  place-items: center;
  border: 1px dashed #fff4;
  border-bottom: 0;
  font: 1.2rem var(--font-heading);
}
