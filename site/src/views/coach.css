.coach {
  display: flex;
  flex: none;
  align-items: center;
  justify-content: center;
  gap: 0.7rem;
  min-height: 2.3rem;
  margin: -0.2rem 0 -0.45rem;
  font: italic 1.02rem/1.1 var(--font-heading);
  text-align: center;
  color: #f3e3bf;
}

.coach span { animation: appear 0.6s; }
.coach button { font-family: var(--font-sans); font-style: normal; }

@keyframes appear { from { opacity: 0; } }
