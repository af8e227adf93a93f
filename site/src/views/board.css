/* The layouts in app.css set the width. */
.house { display: block; width: 100%; max-width: var(--house-width); margin-inline: auto; aspect-ratio: 840 / 664 }
.aiming { cursor: crosshair; touch-action: none }
