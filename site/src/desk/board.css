.board { border-radius: 2px; overflow: hidden; touch-action: pinch-zoom }
.pad { fill: none; pointer-events: all; cursor: pointer; -webkit-tap-highlight-color: transparent }
.cursor { fill: none; stroke: var(--ink); stroke-width: 2.5; stroke-linejoin: round }
.aim { opacity: 0.45; fill: var(--parcel, #c9bda9); stroke: var(--ink) }

@media (min-width: 561px) {
  .board { height: clamp(330px, 100dvh - 240px, 760px) }
}

.fault { --pencil: #e01b10; --joint-width: 6; fill: #e01b1026; stroke: #e01b10; stroke-width: 3; stroke-linejoin: round }
