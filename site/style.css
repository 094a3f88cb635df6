@import "stet/look";

@palette { color: #d9a441; gray: warm }

:root {
  --font-heading: "Iowan Old Style", "Palatino Linotype", Palatino, Georgia, "Liberation Serif", serif;
  --radius: 6px;
  --wall: #172226;
  --wood: linear-gradient(#5b3b24, #452b19);
  --wood-edge: #835a36;
  --paper: #f8f1e1;
  --paper-ink: #2c2620;
  --brass: #e6bd6a;
  --water: #a5d6f2;
  --spirit: #f3cd8a;
  color-scheme: dark;
}

html {
  min-height: 100%;
  background: radial-gradient(110% 80% at 28% 20%, #26383c, var(--wall) 60%, #0f171a) var(--wall);

  /* On a large screen the whole workshop grows. */
  font-size: clamp(100%, min(1.2vw, 1.95vh), 170%);
}

body { background: none; }

.workshop {
  --gutter: 1.25rem;
  display: flex;
  flex-direction: column;
  gap: 0.75rem;
  max-width: 96rem;
  height: 100dvh;
  min-height: 40rem;
  max-height: 56rem;
  margin-inline: auto;
  padding: 0.75rem var(--gutter) 1rem;
  background: none;
}

h1, h2, h3 { font-family: var(--font-heading); letter-spacing: 0; }

.masthead { display: flex; align-items: center; gap: 0.4rem; }
.masthead h1 { margin: 0 auto 0 0; font-size: 1.65rem; font-weight: 400; white-space: nowrap; }

.workshop > main {
  display: grid;
  grid-template-columns: minmax(0, 1fr) 19rem 18.5rem;
  grid-template-rows: minmax(0, 1fr);
  gap: 1.25rem;
  flex: 1;
  min-height: 0;
}

.wet-side { container-type: inline-size; display: flex; flex-direction: column; gap: 0.6rem; }

/* The loupe lies over the guidance. */
.wet-side:has(.loupe) .coach span { opacity: 0.15; }

.bench { display: flex; flex-direction: column; gap: 0.9rem; }

.workshop > main h2 {
  margin: 0 0 0.45rem;
  font-size: 1.15rem;
  font-weight: 400;
  color: var(--brass);
}

.workshop > main h2 small {
  margin-inline-start: 0.4rem;
  font: italic 0.88rem var(--font-heading);
  color: var(--muted-foreground);
}

@media (prefers-reduced-motion: reduce) {
  * { animation: none !important; transition: none !important; }
}

/* A high-contrast theme replaces every color, which suits words but not dyes. */
@media (forced-colors: active) {
  /* A view only sets a color of its own to show a dye's, a bottle's or an order's. */
  [style*="background-color"] { forced-color-adjust: none; }

  /* What's chosen has a heavy border, since its usual glow and lettering need the dark wall. */
  .workshop button[aria-pressed="true"] {
    forced-color-adjust: auto;
    border: 3px solid Highlight;
    background: ButtonFace;
    color: ButtonText;
  }

  /* The theme has a color for what's disabled, and fading that would leave it too faint to read. */
  button:disabled { opacity: 1; }
}

.purse { display: flex; margin: 0 0.6rem; font-size: 1.1rem; color: var(--brass); }

/* In their usual corner, toasts would cover an order's button. */
.toasts { --toasts-inset: 0.5rem auto auto 1.25rem; }

/* Stet lets warnings pile up, and more than the newest two would reach the strips. */
.toast:nth-child(n + 3 of .toast) { display: none; }

/* A dialog that looks like a leaf of paper. */
dialog.leaf {
  width: min(62rem, 100vw - 1rem);
  max-width: none;
  height: min(46rem, 100dvh - 1.5rem);
  max-height: none;
  background: var(--paper);
  color: var(--paper-ink);
  --background: var(--paper);
  --card: var(--paper);
  --popover: var(--paper);
}

dialog.leaf > header { display: flex; align-items: center; justify-content: space-between; }
dialog.leaf h2 { margin: 0; font-size: 1.7rem; font-weight: 400; }

.parted {
  background: linear-gradient(100deg, #4db5f7, #58d6a0 28%, #fad016 50%, #ff9440 70%, #ff5c98);
  background-clip: text;
  color: transparent;
}

/* Wherever the page scrolls, Put back and Pause stay within reach. */
@media (max-width: 72rem), (max-height: 40rem) {
  .workshop { padding-top: 0; }

  .masthead {
    position: sticky;
    top: 0;
    z-index: 3;
    margin-inline: calc(-1 * var(--gutter));
    padding: 0.25rem var(--gutter);
    background: var(--wall);
  }
}

/* On a tablet the orders go along the bottom, and the page scrolls. */
@media (max-width: 72rem) {
  .workshop { height: auto; min-height: 0; max-height: none; }
  .workshop > main { grid-template-columns: minmax(0, 1fr) 18rem; grid-template-rows: none; }
  .wet-side { height: clamp(36rem, 100dvh - 5rem, 46rem); }
  .masthead { gap: 0.2rem; }
  .masthead h1 { font-size: min(1.65rem, 2.8vw); }
  .toasts { --toasts-inset: 3.25rem auto auto 1.25rem; }

  /* Two of the longest have to fit between the masthead and the strips. */
  .toast { padding-block: 0.5rem; line-height: 1.3; }
}

/* On a phone everything is in one column. */
@media (max-width: 50rem) {
  .workshop { --gutter: 0.5rem; gap: 0.3rem; }
  .workshop > main { grid-template-columns: minmax(0, 1fr); gap: 0.9rem; }
  .wet-side { height: clamp(35rem, 100svh - 9rem, 46rem); }
  .masthead { gap: 0; }
  .toasts { --toasts-inset: 3.25rem auto auto 0.5rem; }
  .masthead h1 { font-size: 1.05rem; line-height: 1.05; white-space: normal; }
  .purse { margin-inline: 0.3rem; font-size: 0.95rem; }
}

/* The narrowest phones keep the title to two lines. */
@media (max-width: 24rem) {
  .masthead h1 { font-size: 0.85rem; }
  .masthead .icon { width: 2.1rem; min-width: 0; }
  .purse { margin-inline: 0.1rem; font-size: 0.85rem; }
}

/* On a phone on its side the rack has the window's whole height, with the shelf beside it. The
   bench goes underneath. A window that's too narrow for that keeps the one column.

   The views' rules for this are here too, so that the query is only written once. Their own sheets
   come later, so each of those rules has one class more than the rule that it overrides. */
@media (31rem <= width <= 72rem) and (max-height: 36rem) and (orientation: landscape) {
  .workshop { --side-width: clamp(12rem, 28vw, 15rem); --gutter: 0.5rem; gap: 0.2rem; }
  .workshop > main { grid-template-columns: minmax(0, 1fr); gap: 0.9rem; }
  .masthead { height: 3rem; padding-block: 0; }

  .wet-side {
    display: grid;
    grid-template: auto auto minmax(0, 1fr) / var(--side-width) minmax(0, 1fr);
    height: max(100svh - 3.4rem, 13rem);
  }

  .bench { display: grid; grid-template-columns: repeat(auto-fit, minmax(16.5rem, 1fr)); }
  .toasts { --toasts-inset: 3.25rem auto auto 0.5rem; width: var(--side-width); }

  .wet-side .reminder { flex-direction: column; gap: 0.2rem; }
  .wet-side .coach { flex-wrap: wrap; align-content: center; margin: 0; font-size: 0.92rem; }

  .wet-side .shelf { grid-auto-flow: row; grid-template-columns: repeat(2, minmax(0, 1fr)); }
  .shelf .pot { flex-direction: row; gap: 0.2rem; padding-inline: 0.1rem; }
  .shelf .pot canvas { flex: 0 1 2.3rem; min-width: 0; }

  .shelf .name {
    flex: none;
    width: 3.9rem;
    height: auto;
    padding-top: 0.4rem;
    font-size: 0.8rem;
    text-align: start;
  }

  .wet-side .rack { grid-area: 1 / 2 / -1; min-height: 0; }
  .rack .ledge { flex-direction: row; gap: 2px; height: 3.4rem; padding-inline: 2px; }

  .rack .solvent {
    flex: 0 1 4rem;
    min-height: 0;
    height: 2.4rem;
    padding: 0;
    font-size: min(0.85rem, 1.9cqw);
  }

  .rack .tag { font-size: min(0.8rem, 1.85cqw); line-height: 1.12; }
  .rack .tag small { font-size: min(0.75rem, 1.75cqw); }
  .rack .offer { width: min(7rem, 100%); padding: 0.4rem 0.1rem; }
  .rack .forecast { inset-block: 8% 23%; row-gap: 0.3rem; }
  .forecast p { font-size: 0.8rem; line-height: 1.1; }
}
