.ask { display: grid; gap: .75rem; padding: 1.25rem 1.5rem; border-radius: var(--radius); background: var(--warning-soft) }
.ask h2, .ask p { margin: 0 }
.ask h2 { font-size: 1rem }
.ask :is(button, .button):not(.primary) { background: var(--card) }
.asked { font-size: .8125rem }
