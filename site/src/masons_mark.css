.masons-mark { flex: none; white-space: nowrap; background: var(--primary); color: var(--primary-foreground) }
