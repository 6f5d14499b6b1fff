.easel { border-radius: 2px; overflow: hidden; touch-action: pinch-zoom }
.pad { fill: none; pointer-events: all; cursor: pointer; -webkit-tap-highlight-color: transparent }
.cursor { fill: none; stroke: var(--ink); stroke-width: 2.5; stroke-linejoin: round }

@media (min-width: 561px) {
  .easel { height: clamp(330px, 100dvh - 240px - var(--under-easel, 0px), 760px) }
}
