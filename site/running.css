.figures {
  position: absolute;
  inset: 0.9rem 1rem auto;
  display: flex;
  justify-content: space-between;
  gap: 0.4rem;
  margin: 0;

  & > div {
    flex: 0 1 11.5rem;
    padding: 0.45rem 0.3rem;
    border-radius: 10px;
    background: #191428d9;
    text-align: center;
  }

  & dt, & small { color: inherit; font-size: clamp(0.65rem, 2vw, 0.85rem); opacity: 0.85 }
  & dd, & strong { margin: 0; font: 700 clamp(0.95rem, 3vw, 1.6rem) / 1.2 var(--font-heading) }
  & > .yours { background: var(--gold); color: var(--night) }
}

.running { display: grid; grid-template-columns: 1fr 3.2fr 1fr; gap: 1.5rem }

.pad {
  position: relative;
  display: grid;
  place-content: center;
  gap: 0;
  min-height: 7rem;
  border: 2px solid var(--foot);
  border-radius: 14px;
  background: var(--panel);
  color: var(--foot);
  text-align: center;
  touch-action: none;
  user-select: none;
  -webkit-user-select: none;

  & strong { font: 800 2.6rem / 1.2 var(--font-heading) }
}

.flash {
  position: absolute;
  inset: 0;
  display: grid;
  place-content: center;
  border-radius: 11px;
  background: var(--foot);
  color: var(--night);
  font: 700 1.2rem var(--font-heading);
  opacity: 0;
  pointer-events: none;
  animation: flash 0.6s ease-in;
}

@keyframes flash { from { opacity: 1 } }

.streets {
  display: flex;
  align-items: center;
  gap: 2.5%;
  margin: 0;
  padding: 0;
  list-style: none;

  & li {
    flex: 3;
    margin: 0;
    color: var(--faded);
    font-size: clamp(0.68rem, 1.5vw, 0.9rem);
    text-align: center;
    white-space: nowrap;
  }

  & li:last-child { flex: 4 }
  & .here { color: var(--gold); font-weight: 700 }
}

.phrases { display: flex; align-items: end; gap: 4px; height: 5rem; margin-bottom: 0.3rem }

.phrase {
  flex: 1;
  height: 4px;
  border-radius: 4px;
  background: #453b66;
  color: var(--night);
  font: 700 0.8rem / 0.85rem sans-serif;
  transition: height 0.6s;

  &.three_bars { height: 100% }
  &.two_bars { height: 72% }
  &.one_bar { height: 44% }
  &.one_beat { height: 22% }
  &.current { outline: 2px solid var(--cream); outline-offset: -2px }
  &.strong { background: #8fcf6a; &::before { content: "✓" } }
  &.ragged { background: #e3cfa4; &::before { content: "~" } }
  &.stumble { background: #ff7a66; &::before { content: "×" } }
}

/* Once there's time to read it, each column has the steps that landed over those that were owed. */
.running .fraction { display: none }

.resting {
  & .phrases { height: 3.75rem; margin-top: 1.7rem }
  & .phrase { position: relative }

  & .fraction {
    position: absolute;
    inset: auto 0 calc(100% + 2px);
    display: grid;
    justify-content: center;
    color: var(--cream);
    font: 0.7rem / 1.1 sans-serif;

    & > :last-child { border-top: 1px solid }
  }
}

@media (max-width: 46rem) and (orientation: portrait) {
  .figures { inset: 0.5rem 0.4rem auto }
  .running { grid-template: auto 12rem / 1fr 1fr; gap: 0.6rem }
  .running .streets { grid-area: 1 / 1 / 2 / 3 }
}
