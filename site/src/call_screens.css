.calls { grid-template-columns: minmax(0, 27rem) minmax(0, 1fr) }
.tools { padding: 1rem 1rem 0; --gap: .75rem }
.tools h1 { margin: 0 }
.aside { margin: 1rem }

.queue { margin: 0; padding: 0; list-style: none }
.queue a { display: grid; grid-template-columns: minmax(0, 1fr) auto; gap: .125rem .5rem; align-items: center; padding: .75rem 1rem; border-bottom: 1px solid var(--border); color: inherit; text-decoration: none }
.queue a:hover { background: var(--muted) }
.queue a[aria-current] { background: var(--selected); box-shadow: inset 3px 0 var(--primary) }
.queue small { grid-column: 1 / -1 }

.start { display: grid; place-content: center; justify-items: center; gap: 1rem; padding: 2rem; color: var(--muted-foreground) }
.start :global(svg) { width: 2.5rem; height: 2.5rem }
