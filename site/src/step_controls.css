.controls, .controls > form { display: flex; flex-flow: row wrap; align-items: end; gap: .5rem }
.controls > form { max-width: 24rem }
.controls > form > button { align-self: end }
.reason { flex-basis: 100% }
.reason textarea { min-height: 3.5rem }
.controls:empty { display: none }

@media print { .controls { display: none } }
