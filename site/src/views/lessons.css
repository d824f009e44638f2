.line { display: grid; grid-template-columns: minmax(0, 1fr) minmax(7rem, 2fr) minmax(0, 1.1fr); gap: 0.75rem; align-items: center }
.number { text-align: end }
