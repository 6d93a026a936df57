.checklist { display: flex; flex-flow: row wrap; gap: .5rem; border: 0; padding: 0 }
.checklist label { margin: 0; padding: .5rem .8rem; border: 1px solid var(--border); border-radius: var(--radius); cursor: pointer }
.checklist label:has(:checked) { border-color: var(--trouble); background: var(--trouble-wash) }
.last-line { display: grid; grid-template-columns: 1fr auto; align-items: end; gap: 1rem }

@media print { .batch-form { display: none } }
