.tray {
  display: grid;
  grid-template-columns: repeat(4, minmax(0, 1fr));
  gap: 5px;
  margin: 0;
  padding: 7px;
  border-radius: 8px;
  background: var(--wood);
  list-style: none;
  outline: none;
}

li {
  position: relative;
  height: clamp(4.2rem, 10.5dvh, 5.6rem);
  margin: 0;
  border-radius: 5px;
  background: #22150c;
  box-shadow: inset 0 2px 5px #0009;
}

.cutting {
  display: grid;
  grid-template-rows: minmax(0, 1fr) auto auto;
  justify-items: center;
  gap: 2px;
  width: 100%;
  height: 100%;
  padding: 6px 7px;
  border-radius: 5px;
}

.cutting:hover { background: #fff2; }

.cutting :global(canvas) {
  width: 2.3rem;
  height: 100%;
  rotate: -4deg;
  animation: land 0.35s ease-out;
}

li:nth-child(even) :global(canvas) { rotate: 3deg; }
.amount { font-size: 0.75rem; line-height: 1.2; color: #f4e6cf; }

.bin {
  position: absolute;
  top: -6px;
  right: -5px;
  display: grid;
  place-items: center;
  width: 1.35rem;
  height: 1.35rem;
  border-radius: 50%;
  background: #3b2817;
  color: #cdb99c;
  font-size: 0.75rem;
}

.bin:hover { background: #a33; color: white; }

@keyframes land { from { translate: -5rem -1rem; scale: 1.6; rotate: -30deg; opacity: 0; } }
