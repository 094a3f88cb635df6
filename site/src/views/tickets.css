.orders {
  display: grid;
  grid-template-rows: auto repeat(3, minmax(min-content, 16rem));
  align-content: start;
  row-gap: 0.7rem;
  outline: none;
}

.orders h2#orders-title { margin-bottom: -0.25rem; }

.ticket {
  display: flex;
  flex-direction: column;
  justify-content: space-between;
  gap: 0.25rem;
  padding: 0.6rem 0.85rem;
  border-radius: 3px;
  background: var(--paper);
  color: var(--paper-ink);
  box-shadow: 0 4px 12px #0008;
  animation: arrive 0.5s ease-out;
}

.ticket.ready { box-shadow: 0 0 0 3px var(--brass), 0 0 22px #e6bd6a66; }

.wanted { display: flex; align-items: center; gap: 0.8rem; }
.sample { position: relative; flex: none; width: clamp(5.4rem, 14dvh, 7rem); }
.sample :global(canvas) { display: block; width: 100%; }

/* The bottle's color overlaps the sample, since two colors are easiest to compare where they touch. */
.yours {
  position: absolute;
  right: -0.2rem;
  bottom: -0.1rem;
  width: 44%;
  aspect-ratio: 1;
  border-radius: 50%;
  transition: background-color 0.4s;
}

.yours span {
  position: absolute;
  right: -0.25rem;
  bottom: -0.15rem;
  width: 1.05rem;
  border-radius: 50%;
  background: var(--paper-ink);
  color: var(--paper);
  font-size: 0.65rem;
  line-height: 1.05rem;
  text-align: center;
}

h3 { margin: 0; font-size: 1.4rem; font-weight: 400; line-height: 1.15; }
p { margin: 0; }
.terms { display: flex; align-items: center; gap: 0.3em; font-size: 0.88rem; }

.request { font: italic 0.95rem/1.2 var(--font-heading); }
cite { display: block; font-size: 0.85rem; font-style: normal; color: #6d6252; }

.verdict {
  display: flex;
  align-items: center;
  justify-content: space-between;
  gap: 0.4rem;
  min-height: 2.8rem;
  padding-top: 0.3rem;
  border-top: 1px dashed #b9ab8f;
  font-size: 0.82rem;
  line-height: 1.3;
}

.verdict p > span { display: block; }
.advice { color: #5d5344; }

.verdict button {
  flex: none;
  border-color: #b9ab8f;
  background: none;
  color: inherit;
  box-shadow: none;
}

.ready .verdict button {
  border-color: var(--paper-ink);
  background: var(--paper-ink);
  color: var(--paper);
}

@keyframes arrive { from { translate: 0 -0.8rem; rotate: 2deg; opacity: 0; } }

.reminder {
  display: none;
  justify-content: space-around;
  gap: 0.4rem;
  margin: 0;
  font-size: 0.8rem;
}

.reminder span { display: flex; align-items: center; gap: 0.35rem; }

.reminder i {
  flex: none;
  width: 1.1rem;
  height: 1.1rem;
  border-radius: 35%;
  box-shadow: 0 0 0 1px #fff4;
}

@media (max-width: 72rem) {
  .orders {
    grid-column: 1 / -1;
    grid-template: none / repeat(auto-fit, minmax(15.5rem, 1fr));
    column-gap: 0.7rem;
  }

  .orders h2 { grid-column: 1 / -1; }
  .sample { width: 5.4rem; }
  .reminder { display: flex; }
}

@media (max-height: 44rem) and (min-width: 72.01rem) {
  cite { display: inline-block; }
}

/* A black or a very pale bottle would vanish against the theme's background. */
@media (forced-colors: active) {
  .yours { outline: 1px solid CanvasText; }
}
