.meter { display: inline-flex; align-items: center; gap: .6rem; font-variant-numeric: tabular-nums; white-space: nowrap }
.meter progress { width: 6rem }
.meter span { min-width: 3.6rem }

.wraps { max-width: 100%; white-space: normal; overflow-wrap: anywhere }
