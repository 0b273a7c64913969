@import "stet/look";
@import "./scene.css";
@import "./running.css";
@import "./rehearsal.css";

@palette { color: #f3b62b }

:root {
  --night: #191428;
  --panel: #272040;
  --cream: #fff8e8;
  --faded: #c3b9d6;
  --gold: #f3b62b;
  --red: #b92a2a;
  --font-heading: "Rockwell", "Roboto Slab", Georgia, "DejaVu Serif", serif;
}

:root, body { background: var(--night) }

.game {
  display: grid;
  grid-template: minmax(19rem, 1fr) auto auto / minmax(0, 1fr);
  gap: 0.75rem;
  min-height: min(100dvh, 62rem);
  max-width: 92rem;
  margin: auto;
  padding: 1rem 1rem 0.5rem;
  background: none;
  color: var(--cream);
  outline: none;
  overflow-anchor: none; /* A page that has been scrolled would otherwise follow the caption. */

  & > footer { display: flex; flex-wrap: wrap; justify-content: center; gap: 0.25rem 0.75rem }
}

/* The screens of play can follow each other unasked, so they share one height and one place for Mute. */
.game.playing {
  grid-template-rows: 1fr auto auto;
  min-height: clamp(var(--least-height, 32rem), 100dvh, 62rem);

  & > footer { justify-self: center; width: min(100%, 30rem) }
  & > footer > :is(:first-child, .mute) { margin-inline-start: auto }
  & .mute { flex: none; width: 15%; min-width: max-content }
}

/* The picture is framed like a kanga, the printed cloth that has a saying along its hem. A long
   caption takes its room from the picture, so that it moves no button. */
.kanga {
  contain: size;
  display: grid;
  grid-template: minmax(0, 1fr) auto / minmax(0, 1fr);
  padding: 16px;
  border-radius: 6px;
  background:
    radial-gradient(circle, var(--gold) 2.5px, var(--night) 3px 4.5px, transparent 5px) 0 0 / 16px 16px round,
    var(--red);
}

.caption {
  margin: 0;
  padding: 0.45rem 1rem;
  background: var(--cream);
  color: var(--night);
  font: 700 1.15rem / 1.3 var(--font-heading);
  text-align: center;
}

.title {
  position: absolute;
  inset: 4% 1rem auto;
  color: var(--night);
  text-align: center;

  & h1 { color: inherit; font: 800 clamp(1.7rem, min(5vw, 8vh), 4.2rem) / 1.1 var(--font-heading) }
  & p { max-width: none; color: inherit; font-size: clamp(0.9rem, 1.5vw, 1.2rem); font-weight: 600 }
}

.outcome { color: var(--cream); text-shadow: 0 2px 10px #5c1238 }

.stage.unlit {
  display: grid;
  place-items: center;
  background: #07050d;

  & .title { color: var(--faded) }
}

.darkness { margin-top: 5rem; padding: 1rem; color: #8d84a3; text-align: center }

.deck { display: grid; grid-template-columns: minmax(0, 1fr); min-height: 7.25rem }

button.primary { background: var(--gold); color: var(--night); font-weight: 700 }
button.mute[aria-pressed="true"] { background: var(--red); color: var(--cream) }
button kbd { border-color: currentColor; background: none; color: inherit; opacity: 0.85 }

.menu, .resting { display: grid; grid-template-columns: 1fr 20rem; gap: 1.5rem }

.paces {
  display: grid;
  grid-template-columns: repeat(3, 1fr);
  gap: 0.6rem;

  & button {
    display: grid;
    align-content: center;
    justify-content: start;
    gap: 0.15rem;
    padding: 0.6rem 1rem;
    border: 2px solid transparent;
    border-radius: 10px;
    background: var(--panel);
    color: var(--faded);
    text-align: start;
  }

  & [aria-pressed="true"] { border-color: var(--gold) }
  & .best { color: var(--gold) }
  & strong { color: var(--cream); font: 700 1.25rem var(--font-heading) }
}

.choices {
  display: flex;
  flex-wrap: wrap;
  align-content: space-between;
  gap: 0.6rem;

  & > * { flex: 1 0 0 }
  & button, & label { white-space: nowrap }
  & .primary { flex-basis: 100%; height: 4.25rem; font-size: 1.3rem }
  & label { display: flex; align-items: center; gap: 0.5rem }
  & input { width: 100%; min-width: 0 }
}

.help[open] {
  display: grid;
  grid-template-columns: 1fr 13rem;
  gap: 0.5rem 2.5rem;
  width: min(52rem, 100% - 1rem);
  max-width: none;
  background: var(--panel);

  & header { grid-column: 1 / -1; display: flex; align-items: center; justify-content: space-between }
  & strong { color: var(--gold) }
}

.menu label { min-width: 7.25rem }

@media (min-width: 60rem) {
  .menu { grid-template-columns: 1fr 25rem }
}

/* A phone has no height to spare for another row, so these take their padding from what's left. */
@media (max-width: 46rem) {
  .game > footer {
    column-gap: 2px;

    & button { flex: auto; gap: 0.15rem; min-width: max-content; max-width: 7.5rem; padding-inline: 2px }
  }
}

@media (pointer: coarse) {
  button kbd.shortcut { display: none }
}

@media (max-width: 46rem) and (orientation: portrait) {
  .game { grid-template-rows: minmax(21rem, 1fr) auto auto; padding: 0.5rem }
  .caption { display: grid; place-items: center; min-height: 3.4rem; font-size: 0.95rem }
  .menu, .resting, .help[open] { grid-template-columns: 1fr; gap: 0.75rem }
  .paces { grid-template-columns: 1fr; gap: 0.4rem }
  .paces button { padding-block: 0.3rem }
}

@media (max-height: 32rem) and (orientation: landscape) {
  .game { grid-template-rows: minmax(12rem, 1fr) auto auto; gap: 0.3rem; padding: 0.3rem }
  .game.playing { --least-height: 19rem }
  .kanga { padding: 4px; background: var(--red) }
  .caption { padding-block: 0.2rem; font-size: 0.9rem }
  .deck, .pad { min-height: 4.5rem }
  .phrases, .choices .primary { height: 3rem }
}

/* A short phone has to show all of a chase and its results without scrolling. */
@media (max-width: 46rem) and (max-height: 45rem) and (orientation: portrait) {
  .running { grid-template-rows: auto 26dvh }
  .running .phrases { height: 3rem }
  .outcome h1 { font-size: min(1.7rem, 6.5vw) }
  .kanga:has(.outcome) .caption { padding-inline: 0.5rem; font-size: clamp(0.75rem, 2dvh, 0.95rem) }
}
