.chalk { --pencil: #1a5fd0; --joint-width: 5 }
.dismissed { --pencil: #e01b10 }
.place { fill: var(--pencil); fill-opacity: 0.08; stroke: var(--pencil); stroke-width: 1.6; stroke-dasharray: 5 3 }
.dismissed .place { fill-opacity: 0.2 }
.ring { fill: #fff9; stroke: var(--pencil); stroke-width: 2.5 }

@media (prefers-reduced-motion: no-preference) {
  .ring { animation: close-in 0.5s ease-out }
}

@keyframes close-in { from { r: 70px; opacity: 0 } }
