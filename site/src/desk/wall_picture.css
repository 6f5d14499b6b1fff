.aim { opacity: 0.45; fill: var(--parcel, #c9bda9); stroke: var(--ink) }
.fault { --pencil: #e01b10; --joint-width: 6; fill: #e01b1026; stroke: #e01b10; stroke-width: 3; stroke-linejoin: round }
