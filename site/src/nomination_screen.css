.progress { display: grid; grid-template-columns: repeat(auto-fit, minmax(min(20rem, 100%), 1fr)); gap: 1.5rem 3rem; padding: 1.5rem }
.verdict { display: flex; flex-direction: column; align-items: start; gap: .5rem }
.verdict p { margin: 0 }
.outlook { font-family: var(--font-heading); font-size: 1.375rem; line-height: 1.3 }
.branches { display: flex; flex-wrap: wrap; gap: .375rem; margin: 0; padding: 0; list-style: none }
.absent { background: none; color: var(--muted-foreground); box-shadow: inset 0 0 0 1px var(--border) }
