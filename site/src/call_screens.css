.calls > section { padding: 0 }
.tools { padding: 1.5rem 1rem 0; --gap: .75rem }
.tools h1 { margin: 0 }
.tools > a { display: flex; align-items: center; justify-content: space-between; font-weight: 600; text-decoration: none }
/* With each count under its title, all four tabs fit across a phone. */
.tools :global([role=tablist]) { justify-content: space-between; gap: .5rem }
.size { display: block; padding-bottom: .375rem }
.aside { margin: 1rem }

.queue { margin: 0; padding: 0; list-style: none }
.queue a { display: grid; grid-template-columns: minmax(0, 1fr) auto; gap: .125rem .5rem; align-items: center; padding: .75rem 1rem; border-bottom: 1px solid var(--border); color: inherit; text-decoration: none }
.queue a:hover { background: var(--muted) }
.queue a[aria-current] { background: var(--selected); box-shadow: inset 3px 0 var(--primary) }
.queue small { grid-column: 1 / -1 }

.start { display: grid; place-content: center; justify-items: center; gap: 1rem; padding: 2rem; color: var(--muted-foreground) }
.start :global(svg) { width: 2.5rem; height: 2.5rem }

@media (min-width: 60rem) {
  .calls > section { flex: 0 0 27rem; width: 27rem; max-width: none }
  .back { display: none }
}

/* A narrow screen has either the list or the open call. */
@media (width < 60rem) {
  .calls, .calls > section { display: block; width: auto; max-width: none; border: 0 }
  .calls:has(> article) > section, .start { display: none }
  .back { display: block; margin-bottom: 1rem }
}
