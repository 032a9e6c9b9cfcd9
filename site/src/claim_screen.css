.card { align-content: start }
.amount { font-size: 2.5rem; font-weight: 700; line-height: 1; letter-spacing: -.02em }
.working { display: block; margin: 0 }
.working div { display: flex; align-items: baseline; justify-content: space-between; gap: 1rem; padding-block: .55rem; border-top: 1px solid var(--border) }
dt { font-weight: 400; color: var(--muted-foreground) }
dd { margin: 0; font-weight: 600; text-align: end }
