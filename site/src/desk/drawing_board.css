.aim { opacity: 0.45; fill: var(--parcel, #c9bda9); stroke: var(--ink) }
.undone { fill: none; stroke: #8a4b00; stroke-width: 2; stroke-dasharray: 4 3 }
.bare { fill: #f0b4292e; stroke: #c98a1b; stroke-width: 1.2 }
.wrong { --pencil: #e01b10; --joint-width: 6; fill: none; stroke: #e01b10; stroke-width: 3 }
