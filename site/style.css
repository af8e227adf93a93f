/* The colors, fonts and buttons that all the views share. The layouts are in src/app.css. */
@import "stet/look";

@palette { color: #e0a93f; gray: warm }

:root {
  --brass: #e9b953;
  --font-heading: "Iowan Old Style", "Palatino Linotype", Palatino, Georgia, serif;
}

html { background: #0d1b18 }

button:not(.primary, .danger, .ghost) { background: rgb(255 255 255 / 0.07) }
button:not(.primary, .danger, .ghost):enabled:hover { background: rgb(255 255 255 / 0.14) }
button:not(.ghost)[aria-pressed="true"] { box-shadow: inset 0 0 0 2px var(--brass); color: #ffe9b0 }
.panel button.primary { height: 2.75rem; font: 700 1.2rem var(--font-heading) }

/* A high-contrast theme leaves a pressed button its own colors, and may put white behind them. */
@media (forced-colors: active) {
  button:not(.ghost)[aria-pressed="true"] { color: CanvasText }
}

dialog:has(.help, .album) { width: min(38rem, 100vw - 2rem) }
