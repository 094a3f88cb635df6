.stars { color: #8884; white-space: nowrap; }
.earned { color: #c98600; }

.coins {
  display: inline-flex;
  align-items: center;
  gap: 0.25em;
  font-variant-numeric: tabular-nums;
}
