@media (forced-colors: none) {
  .stars { color: var(--muted-foreground) }
  .earned { color: var(--brass) }
}
