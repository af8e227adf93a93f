.stars { color: rgb(255 255 255 / 0.22) }
.earned { color: var(--brass) }
