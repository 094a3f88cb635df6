.pages { display: flex; flex-wrap: wrap; gap: 1rem 2.5rem; font-size: 0.95rem; }
.pages > :first-child { flex: 3 1 22rem; }
.pages > :last-child { flex: 2 1 16rem; }

ol { margin: 0; padding-inline-start: 1.3rem; }
li { margin-bottom: 0.5rem; }
h3 { margin: 0.6rem 0 0.4rem; font-size: 1.2rem; font-weight: 400; }
p { margin: 0 0 0.5rem; }
.pages :global(dl.shortcuts) { row-gap: 0.2rem; }

.races { display: grid; grid-template-columns: 1fr 1fr; margin: 0.8rem 0 1.5rem; }
figure { margin: 0; }
figcaption { margin-top: 0.8rem; font: italic 1rem var(--font-heading); }

figure ol {
  position: relative;
  width: 2.6rem;
  height: 26rem;
  padding: 0;
  background: white;
  box-shadow: 0 1px 4px #0004;
  list-style: none;
}

figure li {
  position: absolute;
  display: flex;
  align-items: center;
  gap: 0.7rem;
  margin: 0;
  font-size: 0.85rem;
  line-height: 1;
}

figure span {
  width: 2.2rem;
  height: 1rem;
  margin-inline-start: 0.2rem;
  border-radius: 40%;
  filter: blur(2px);
}

/* The strip stays white, so that soot shows on it. */
@media (forced-colors: active) {
  figure ol { forced-color-adjust: none; color: CanvasText; }
}
