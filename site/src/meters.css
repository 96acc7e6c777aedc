.meters { display: grid; grid-template-columns: auto 1fr auto; gap: .5rem .75rem; align-items: center }
.meter { display: contents; font-size: .875rem }
.meter b { min-width: 4.5rem }
.cells { display: flex; gap: 3px }
.cells.dense { gap: 0; border-radius: 3px; overflow: hidden }
.cells i { flex: 1; min-width: 0 }
.dense i { border-radius: 0; border-inline: 0 }

i { display: block; height: .75rem; border-radius: 3px; print-color-adjust: exact }
.confirmed { background: var(--success-mark) }
.possible { background: color-mix(in oklab, var(--primary-text) 26%, var(--card)) }
.missing { border: 1px dashed var(--destructive); background: var(--destructive-soft) }

.legend { display: flex; flex-wrap: wrap; gap: .25rem 1.25rem; font-size: .8125rem }
.meter small { font-weight: 400 }
.legend span { display: flex; align-items: center; gap: .375rem }
.legend i { width: 1.25rem }
