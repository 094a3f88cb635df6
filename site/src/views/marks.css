.stars { color: #8884; white-space: nowrap; }
.earned { color: #c98600; }

/* A high-contrast theme would light all three alike. */
@media (forced-colors: active) {
  .stars { forced-color-adjust: none; }
  .earned { color: CanvasText; }
}

.coins {
  display: inline-flex;
  align-items: center;
  gap: 0.25em;
  font-variant-numeric: tabular-nums;
}
