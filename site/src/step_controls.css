/* One of these forms is drawn by fix_form.stet, which only `:global` reaches. */
.controls, .controls > :global(form) { display: flex; flex-flow: row wrap; align-items: end; gap: .5rem }
.controls > :global(form) { max-width: 24rem }
.controls > :global(form) > :global(button) { align-self: end }
.reason { flex-basis: 100% }
.reason textarea { min-height: 3.5rem }
.controls:empty { display: none }

@media print { .controls { display: none } }
