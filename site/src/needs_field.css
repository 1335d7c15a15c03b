.multi-select .chip { max-width: 100% }
.multi-select .chip > :first-child { flex: initial; height: auto; white-space: normal; overflow-wrap: anywhere }
.multi-select .chip-remove { flex: none; width: 1.5rem; min-height: 0 }
