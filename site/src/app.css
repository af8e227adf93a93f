/* Where the header, the house and the panel go. Each screen gets just one of three layouts.

     Layout    Screen                                     Under the house   Beside it
     Wide      sideways, over 700 wide                                      header and panel
     Stacked   upright, or else up to 700 by over 480     panel
     Squat     sideways, up to 700 by 480                 panel             header, friend's score

   Two rules at the end make room on small screens, and set only what no layout does.

   Nothing here styles a view. It sets variables, which the views' own sheets read. Each of those
   gives the value to use where a variable isn't set. */

/* The house stands on a baize table, under a lamp. */
main {
  display: grid;
  justify-content: center;
  min-height: 100dvh;
  padding: var(--top-margin, 0.75rem) 0.75rem 0.75rem;
  background: radial-gradient(90% 100% at 38% 45%, #24463b, #0d1b18);
}

header { grid-area: header; display: flex; align-items: center }
h1 { flex: 1; margin: 0; color: var(--brass); font: italic 700 1.4rem/1.1 var(--font-heading) }
.board { grid-area: board; align-self: start; display: grid; align-content: center }
.panel { grid-area: panel; flex-direction: column; gap: 0.75rem }

/* Wide: the house is as large as the window lets it be, and stays put as the panel scrolls. */
@media (orientation: landscape) and (width > 700px) {
  main {
    --house-width: min(100vw - 25rem, (100dvh - 1.5rem) * 840 / 664);

    grid-template: "board header" auto "board panel" 1fr / var(--house-width) 21.5rem;
    gap: 0.75rem 1rem;
  }

  .board { position: sticky; top: 0.75rem; height: calc(100dvh - 1.5rem) }
  .panel { display: flex }
}

/* Stacked: the header is on top, and the house may reach from edge to edge. */
@media (orientation: portrait), (width <= 700px) and (height > 480px) {
  main {
    --house-width: calc(70dvh * 840 / 664);

    grid-template: "header" auto "board" auto "panel" 1fr / minmax(0, 1fr);
    gap: 0.25rem;
  }

  .board { margin-inline: -0.75rem }
  .panel { display: flex }
}

/* Squat: just the buttons fit under the house. The panel's parts become rows of the page's own
   grid, so that a friend's score can leave its buttons and go beside the house. */
@media (orientation: landscape) and (width <= 700px) and (height <= 480px) {
  main {
    --house-width: calc(70dvh * 840 / 664);
    --invitation-display: contents;
    --headline-area: headline;
    --headline-gap: 0;

    grid-template: "board header" 1fr "board headline" auto / var(--house-width) minmax(0, 1fr);
    gap: 0.75rem;
    align-content: start;
  }

  header { flex-wrap: wrap; align-self: center; justify-content: center }
  h1 { flex-basis: 100%; text-align: center }
  .panel { display: contents }
  .panel > :global(*) { grid-column: 1 / -1 }
}

/* To be in view with the house, the buttons come first in the panel, and then the score and the
   choices. Only a wide screen that's over 600 high has room for the order in the markup. */
@media (orientation: portrait), (width <= 700px), (height <= 600px) {
  main {
    --launcher-display: contents;
    --buttons-order: -3;
    --score-order: -2;
    --choices-order: -1;
  }
}

/* A stacked screen that's sideways has room for only one line of a friend's score. */
@media (orientation: landscape) and (width <= 700px) and (height > 480px) {
  main {
    --top-margin: 0.25rem;
    --invitation-top-margin: 0;
    --headline-display: flex;
  }
}
