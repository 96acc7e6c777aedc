/* The suggestions get room of their own, so that they never cover a dialog's buttons. */
.picker { --room: 12.5rem }
.picker:has(+ :global(footer)) { --room: 8.5rem; padding-bottom: 7.5rem }
.picker :global([role=listbox]) { max-height: min(var(--room), var(--available-height)); overflow-y: auto }
