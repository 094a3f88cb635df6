/* A touch screen shows no tooltips, so the words stay where room is short, under the arrow. */
@media (max-width: 72rem) {
  .put-back {
    flex: none;
    flex-direction: column;
    gap: 0;
    padding: 0 0.2rem;
    font-size: 0.68rem;
    line-height: 1.2;
  }

  .put-back :global(svg) { width: 1rem; height: 1rem; }
}
