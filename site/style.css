@import "stet/look";

@palette { color: #ffd95a; gray: warm }

:root {
  --chalk-yellow: #ffd95a;
  --chalk-pink: #ff8fb3;
}

main {
  display: grid;
  grid-template: "header stage" auto "controls stage" 1fr / 20rem minmax(0, 1fr);
  gap: 1rem 1.75rem;
  max-width: 110rem;
  margin-inline: auto;
  padding: 1.25rem 1.5rem;
}

main > header {
  grid-area: header;

  h1 { margin: 0 }
  svg { display: block; width: 100%; max-width: 20rem }
  p { margin: 0.25rem 0 0; color: var(--muted-foreground) }
}

/* The slate is as wide as it can be while the controls below it stay in the window. */
.stage {
  grid-area: stage;
  display: grid;
  grid-template-columns: minmax(0, 1fr);
  gap: 0.75rem;
  align-self: start;
  justify-self: center;
  position: sticky;
  top: 1.25rem;
  width: min(100%, max(30rem, (100dvh - 13rem) * 1.6));
}

.frame {
  position: relative;
  padding: clamp(5px, 1.1vw, 14px);
  border-radius: 14px;
  background: linear-gradient(160deg, #b98a55, #94673a 45%, #a97b49 70%, #7e552e);
  box-shadow: inset 0 1px 0 #fff4, 0 10px 30px #0008;
}

.slate {
  display: block;
  width: 100%;
  border-radius: 5px;
  box-shadow: 0 0 0 2px #4d3219;
  user-select: none;
  cursor: crosshair;
  touch-action: pan-y;

  &.surveying { touch-action: none }
  .scene { pointer-events: none }
  .sign { cursor: grab }
  .rubbed-out { fill: #1d2b2e; opacity: 0.75 }
}

.transport {
  display: flex;
  flex-wrap: wrap;
  align-items: center;
  gap: 0.5rem 0.75rem;

  .play { min-width: 6rem }
  .listen { min-width: 9rem }
  .inviting { border-color: currentColor; color: var(--chalk-pink) }
  input { flex: 1 1 7rem; width: auto }
}

.clock { color: var(--muted-foreground); font-variant-numeric: tabular-nums }

.running-order {
  display: flex;
  flex-wrap: wrap;
  gap: 0.4rem;
  margin: 0;
  padding: 0;
  list-style: none;

  li { display: grid; grid-template: "cause ." 1fr "reading arrow" auto / auto auto; align-items: center; margin: 0 }
  li:not(:last-child)::after { content: "→"; grid-area: arrow; margin-left: 0.4rem; color: var(--muted-foreground) }
  .cause { grid-area: cause; display: flex; align-items: center; gap: 0.2rem; margin-bottom: 0.15rem }
  .cause button { padding-inline: 0.4rem }
  .reading { grid-area: reading; letter-spacing: 0.05em }
  [aria-current="step"] { border-color: currentColor }
}

mark { padding: 0; background: none; color: var(--chalk-pink); font-weight: 700 }

.line-editor {
  width: 36rem;

  h2, h3, p { margin: 0 }
  h3 { font-size: inherit; font-weight: 500 }
  section, form { display: grid; grid-template-columns: minmax(0, 1fr); gap: 0.5rem }
  input { text-transform: uppercase; letter-spacing: 0.05em }
  #tally { display: grid }
  .picks { --gap: 0.4rem; max-width: 100% }
  .picks button { max-width: 100%; white-space: normal; overflow-wrap: anywhere }
  [aria-pressed="true"] { border-color: currentColor; color: var(--chalk-pink) }
  .present { margin-right: auto; font-size: 1.15rem; letter-spacing: 0.05em; overflow-wrap: anywhere }
}

.offers {
  display: flex;
  flex-wrap: wrap;
  gap: 0.4rem;

  button { flex: 1 1 auto; min-width: 30%; white-space: normal; overflow-wrap: anywhere; letter-spacing: 0.05em }
}

.controls {
  grid-area: controls;
  display: grid;
  grid-template-columns: minmax(0, 1fr);
  gap: 1.1rem;
  align-content: start;

  section, fieldset { display: grid; gap: 0.5rem; margin: 0; padding: 0; border: 0 }
  h2 { margin: 0; font-size: 1rem }
  input { text-transform: uppercase }
}

#message { height: 2.75rem; font-size: 1.2rem; font-weight: 700; letter-spacing: 0.05em }

.suggestions { display: flex; flex-wrap: wrap; align-items: baseline; gap: 0.2rem 0.55rem }
.suggestions > * { font-size: 0.78rem }

.tiles {
  display: grid;
  grid-auto-flow: column;
  grid-auto-columns: minmax(0, 1fr);
  gap: 0.4rem;

  button { flex-direction: column; gap: 0.15rem; height: auto; padding: 0.4rem 0; font-size: 0.78rem }
  [aria-pressed="true"] { border-color: currentColor; color: var(--chalk-yellow) }
  svg { width: 3.5rem; height: 2.6rem }
  .profile { height: 1.5rem; fill: none; stroke: currentColor; stroke-width: 60 }
}

.heights {
  display: flex;
  justify-content: space-between;

  input {
    appearance: auto;
    accent-color: var(--chalk-yellow);
    width: 1.75rem;
    height: 6rem;
    writing-mode: vertical-lr;
    direction: rtl;
  }

  /* The look's tracks only lie flat. */
  input::-webkit-slider-runnable-track, input::-webkit-slider-thumb { all: revert }
  input::-moz-range-track, input::-moz-range-progress, input::-moz-range-thumb { all: revert }
}

.hazards {
  margin: 0;
  padding: 0;

  li { display: grid; grid-template-columns: 6rem 1fr auto; align-items: center; gap: 0.5rem; margin: 0 }
}

.keepsakes { display: grid; grid-template-columns: 1fr 1fr; gap: 0.4rem }

dialog:has(.monitor) { width: 44rem }
.monitor canvas { display: block; width: 100%; border-radius: 5px }

@media (max-width: 56rem) {
  main { display: flex; flex-direction: column; gap: 0.75rem; padding: 0.75rem }
  .stage { display: contents }
  .transport .listen { flex-grow: 1 }

  /* One row, so that the fields below don't jump about as someone types. */
  .running-order { flex-wrap: nowrap; overflow-x: auto; white-space: nowrap }
  .running-order li { flex: none }
}

/* On a phone that's held upright, the slate stays in sight above the controls. */
@media (max-width: 36rem) and (min-height: 40rem) {
  :root { scroll-padding-top: 65vw }
  .frame { position: sticky; top: 0; z-index: 1 }
}

/* On one that's held sideways, the slate leaves room for Play, since a swipe on it draws. */
@media (max-width: 60rem) and (max-height: 30rem) and (orientation: landscape) {
  .frame { width: min(100%, (100svh - 5.5rem) * 1.6); margin-inline: auto; scroll-margin-top: 0.5rem }
}
