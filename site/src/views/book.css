.ribbon {
  display: flex;
  gap: 1px;
  width: clamp(4.5rem, 14vw, 12rem);
  height: 1.1rem;
  margin-inline-start: 0.3rem;
}

.ribbon span { flex: 1; border-radius: 1px; background: #ffffff1c; }
.ribbon .newest { animation: join 0.9s ease-out; }

.progress { margin: 0 0 1rem; font: italic 1.05rem var(--font-heading); }

.swatches {
  display: grid;
  grid-template-columns: repeat(auto-fill, minmax(8.6rem, 1fr));
  gap: 1.1rem 0.8rem;
  margin: 0;
  padding: 0;
  list-style: none;
}

.swatches li { margin: 0; }
.swatch { text-align: center; }
.swatch :global(canvas) { display: block; width: 100%; }
.swatch h3 { margin: 0.2rem 0 0; font-size: 1.15rem; font-weight: 400; }
.swatch p { margin: 0; font-size: 0.85rem; }
.swatch small { display: block; font: 0.8rem/1.25 var(--font-heading); color: #6d6252; }
.swatch small:last-child { font-style: italic; }

.blank::before {
  content: "";
  display: block;
  aspect-ratio: 3 / 2;
  scale: 0.88;
  border: 1px dashed #c5b89d;
  border-radius: 22% / 30%;
}

@keyframes join { from { scale: 3; } }

@media (max-width: 50rem) {
  .book-button { padding-inline: 0.5rem; }
  .ribbon { display: none; }
}
