.close-up { width: 100%; border-radius: var(--radius); background: light-dark(#d5e8f2, #252c48); pointer-events: none }
