@import "stet/look";

@palette { color: #e0a93f; gray: warm }

:root {
  --brass: #e9b953;
  --font-heading: "Iowan Old Style", "Palatino Linotype", Palatino, Georgia, serif;
}

/* The house stands on a baize table, under a lamp. */
html { background: #0d1b18 }

main {
  /* The picture is as large as the window lets it be, beside the panel. */
  --board-width: min(100vw - 25rem, (100dvh - 1.5rem) * 840 / 664);

  display: grid;
  grid-template: "board header" auto "board panel" 1fr / var(--board-width) 21.5rem;
  gap: 0.75rem 1rem;
  justify-content: center;
  min-height: 100dvh;
  padding: 0.75rem;
  background: radial-gradient(90% 100% at 38% 45%, #24463b, #0d1b18);
}

main > header { grid-area: header; display: flex; align-items: center }
h1 { flex: 1; margin: 0; color: var(--brass); font: italic 700 1.4rem/1.1 var(--font-heading) }

.board {
  grid-area: board;
  align-self: start;
  position: sticky;
  top: 0.75rem;
  display: grid;
  align-content: center;
  height: calc(100dvh - 1.5rem);
}

.board canvas { display: block; width: 100%; aspect-ratio: 840 / 664 }
.board canvas.aiming { cursor: crosshair; touch-action: none }

.panel { grid-area: panel; display: flex; flex-direction: column; gap: 0.75rem }

button:not(.primary, .danger, .ghost) { background: rgb(255 255 255 / 0.07) }
button:not(.primary, .danger, .ghost):enabled:hover { background: rgb(255 255 255 / 0.14) }
button:not(.ghost)[aria-pressed="true"] { box-shadow: inset 0 0 0 2px var(--brass); color: #ffe9b0 }
.panel button.primary { height: 2.75rem; font: 700 1.2rem var(--font-heading) }

/* A high-contrast theme leaves a pressed button its own colors, and may put white behind them. */
@media (forced-colors: active) {
  button:not(.ghost)[aria-pressed="true"] { color: CanvasText }
}

dialog:has(.help, .album) { width: min(38rem, 100vw - 2rem) }

@media (max-width: 700px), (orientation: portrait) {
  main {
    --board-width: calc(70dvh * 840 / 664);

    grid-template: "header" auto "board" auto "panel" 1fr / minmax(0, 1fr);
    gap: 0.25rem;
  }

  .board { position: static; height: auto; margin-inline: -0.75rem }
  .board canvas { max-width: var(--board-width); margin-inline: auto }
}

/* On a narrow screen or a low one, Launch and the score come first, to be in view with the house. */
@media (max-width: 700px), (orientation: portrait), (max-height: 600px) {
  .panel .launcher { display: contents }
  .panel :is(.go, .ending, .invitation) { order: -3 }
  .panel .scoreboard { order: -2 }
  .panel fieldset { order: -1 }
}

/* On a narrow screen that's held sideways, a friend's score has room for only one line. */
@media (max-width: 700px) and (orientation: landscape) and (height > 480px) {
  main { padding-top: 0.25rem }
  .panel .invitation { padding-top: 0 }
  .panel .headline { display: flex; align-items: baseline; justify-content: space-evenly }
}

/* Any lower, and just the buttons fit under the house. The header and that score go beside it. */
@media (max-width: 700px) and (orientation: landscape) and (height <= 480px) {
  main {
    grid-template: "board header" 1fr "board headline" auto / var(--board-width) minmax(0, 1fr);
    gap: 0.75rem;
    align-content: start;
  }

  main > header { flex-wrap: wrap; align-self: center; justify-content: center }
  h1 { flex-basis: 100%; text-align: center }
  .board { margin-inline: 0 }
  .panel, .panel .invitation { display: contents }
  .panel > *, .launcher > * { grid-column: 1 / -1 }
  .panel .answers { grid-column: 1 / -1; order: -3 }
  .panel .headline { grid-area: headline; gap: 0 }
}
