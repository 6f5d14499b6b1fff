.aim { opacity: 0.45; fill: var(--parcel, #c9bda9); stroke: var(--ink) }
