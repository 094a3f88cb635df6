.rack {
  position: relative;
  display: grid;
  grid-auto-flow: column;
  grid-auto-columns: minmax(0, 1fr);
  flex: 1;
  min-height: 22rem;
  margin-top: 0.75rem; /* This leaves room for the bins. */
}

/* The brass rail that the pegs hang from. */
.rack::before {
  content: "";
  position: absolute;
  inset: 7px 0 auto;
  height: 6px;
  border-radius: 3px;
  background: linear-gradient(#f0d493, #b68a3c 55%, #6e5020);
  box-shadow: 0 5px 8px #0006;
}

/* A station keeps to its share of the rack, and what's in it has to wrap. */
.station { outline: none; display: grid; grid-template: minmax(0, 1fr) auto / minmax(0, 1fr); }

.hanging { position: relative; container-type: size; }

.hanging > :global(canvas) {
  position: absolute;
  inset: 0;
  width: min(100%, 25cqh);
  height: 100%;
  margin-inline: auto;
}

/* The bin doesn't ask first, so it doesn't grow for a finger. On a short rack it rises to stay clear
   of the paper, which begins 5.8% of the way down. */
.discard {
  position: absolute;
  top: min(-0.25rem, 5.7cqh - 1.75rem);
  left: min(50% + 0.7rem, 100% - 1.15rem);
  z-index: 2;
  width: 1.625rem;
  min-width: 0;
  height: 1.625rem;
  min-height: 0;
  border-radius: 50%;
  background: var(--wall);
  color: var(--muted-foreground);
}

.discard:hover { color: var(--foreground); }

.ledge {
  display: flex;
  justify-content: center;
  align-items: center;
  gap: 4px;
  height: 3.6rem;
  padding-inline: 4px;
  border-top: 5px solid var(--wood-edge);
  background: var(--wood);
}

.station:first-child .ledge { border-radius: 4px 0 0 8px; }
.station:last-child .ledge { border-radius: 0 4px 8px 0; }

.tag { margin: 0; font-size: 0.8rem; line-height: 1.25; text-align: center; color: #f4e6cf; }

.solvent {
  min-width: 0;
  padding-inline: 0.6em;
  border: 0;
  font-size: 0.85rem;
  font-weight: 600;
  color: #13202a;
}

.solvent:hover { filter: brightness(1.1); }
.water { background: var(--water); }
.spirit { background: var(--spirit); }

/* The scissors have to show over the next jar. */
.station:hover, .station:focus-within { z-index: 1; }

.tag small { display: block; font-size: 0.75rem; color: #d3bd9a; }
.tag .crowding { font-weight: 600; color: #ffab7a; }

.offer {
  display: grid;
  align-self: end;
  justify-items: center;
  gap: 0.2rem;
  width: min(7rem, 92%);
  margin: 0 auto;
  padding: 0.7rem 0.3rem;
  border: 1px dashed #fff3;
  border-bottom: 0;
  border-radius: 8px 8px 0 0;
  font: 0.95rem/1.15 var(--font-heading);
  text-align: center;
  color: var(--muted-foreground);
}

.offer.affordable { border-color: var(--brass); color: var(--brass); }
.offer strong { font-weight: 400; }
.offer small { font-size: 0.8rem; font-style: italic; }
.offer :global(svg) { width: 1.4rem; height: 1.4rem; }

/* In a narrow station the price goes under the word. */
.buy {
  flex-wrap: wrap;
  align-content: center;
  row-gap: 0;
  width: min(6rem, 100%);
  height: auto;
  padding: 0.2rem 0;
  line-height: 1.2;
}

@container (max-width: 36rem) {
  .ledge { flex-direction: column; gap: 3px; height: 5.3rem; }
  .solvent { width: min(100%, 5rem); min-height: 0; height: 2rem; padding: 0; }
  .tag { font-size: 0.72rem; }
  .tag strong { display: block; }
  .tag small { font-size: 0.68rem; }
}
