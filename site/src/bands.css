.bands { display: grid; grid-template-columns: repeat(auto-fit, minmax(9rem, 1fr)); gap: 1rem 1.5rem; margin: 0 }
dt { font-weight: 400; color: var(--muted-foreground) }
dd { margin: 0; font-size: 1.4rem; font-weight: 600 }
.share { height: 6px; margin-top: .4rem; overflow: hidden; border-radius: 3px; background: var(--muted) }
.share span { display: block; height: 100%; background: var(--primary) }
