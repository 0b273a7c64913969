.rehearsal {
  display: grid;
  grid-template: 4.25rem auto / repeat(4, 1fr);
  gap: 0.6rem;
  justify-self: center;
  width: min(100%, 56rem);

  & > :nth-child(-n + 2) { grid-column: span 2; font-size: 1.3rem }
}

.trying {
  display: grid;
  grid-template-columns: repeat(2, minmax(0, 20rem));
  justify-content: space-between;
  gap: 0.6rem;
}

.charted {
  display: grid;
  grid-template: "lead chart street" / minmax(0, 11.5rem) minmax(50%, 30rem) minmax(0, 11.5rem);
  align-items: start;

  & > div { display: grid }
  & > :nth-child(2) { grid-area: street }
}

.chart {
  grid-area: chart;
  width: 100%;
  max-height: 6rem;
  border-radius: 10px;
  background: #191428ee;

  & text { text-anchor: middle; font-weight: 800 }
  & .number { fill: var(--faded); font-size: 18px }
  & .stray { fill: #ff7a66; stroke: var(--night); stroke-width: 4; paint-order: stroke; font-size: 30px }
}

/* The coach has more to say than the chase, and a phone has to show that and ten buttons too. */
@media (max-width: 46rem) and (orientation: portrait) {
  .game:has(.charted) {
    gap: 0.4rem;

    & .caption { padding-inline: 0.5rem; font-size: clamp(0.75rem, 2dvh, 0.95rem) }
  }

  .rehearsal { grid-template: 3rem auto auto / 1fr 1fr; gap: 0.4rem }
  .rehearsal > * { padding-inline: 0.25rem; white-space: nowrap }
  .rehearsal > :nth-child(-n + 2) { grid-column: auto; font-size: 1.1rem }
  .charted { grid-template: "lead street" "chart chart" / 1fr 1fr }
  .trying { grid-template-rows: 26dvh }
}

@media (max-height: 32rem) and (orientation: landscape) {
  .rehearsal { grid-template: 4.5rem / repeat(6, 1fr); gap: 0.3rem }
  .rehearsal > * { flex-direction: column; gap: 0.2rem; padding-inline: 0.25rem; white-space: nowrap }
  .rehearsal > :nth-child(-n + 2) { grid-column: auto; font-size: 1.1rem }
  .figures.charted { top: 0.3rem; grid-template-columns: 1fr 45% 1fr }
  .chart { max-height: 3.9rem }
}
