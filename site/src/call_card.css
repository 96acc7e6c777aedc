.call { display: grid; gap: 1.25rem; max-width: 46rem }
.call h2 { font-family: var(--font-heading); font-size: 1.75rem; overflow-wrap: anywhere }
.call p { margin: 0 }

.dialer { display: flex; flex-wrap: wrap; align-items: center; gap: .5rem 1rem; min-height: 4.5rem; padding: .75rem 1.25rem; border-radius: var(--radius); background: var(--selected) }
.phone { display: flex; align-items: center; gap: .75rem; font-size: 1.625rem; font-weight: 600; font-variant-numeric: tabular-nums; text-decoration: none }

.questions, .misses { display: grid; gap: .5rem; margin: 0; padding: 0; list-style: none; overflow-wrap: anywhere }
.questions li { display: flex; flex-wrap: wrap; align-items: center; justify-content: space-between; gap: .75rem 1rem; padding: 1rem 1.25rem }
.call .ask { margin-bottom: .25rem; font-family: var(--font-heading); font-size: 1.125rem }
.ask a { color: inherit; font-weight: 700; text-decoration-color: var(--border) }
.answer { display: flex; align-items: center; gap: .375rem }
.yes, .no { min-height: 2.5rem }
.yes { color: var(--success) }
.yes:hover { background: var(--success-soft) }
.no { color: var(--destructive) }
.no:hover { background: var(--destructive-soft) }
.miss > div { flex: 1 }
.misses li { display: flex; align-items: baseline; justify-content: space-between; gap: 1rem }
.misses button { flex: none }
