.outline { stroke: #5b4a3c; stroke-width: 3.5 }
.blank { fill: #fbf7ec; stroke: #b9c6d0; stroke-width: 1 }
.blank[data-parcel] { fill: color-mix(in srgb, var(--parcel) 50%, #fbf7ec) }

.brick:not([data-parcel]) { --parcel: #ddd3c3 }
.mortar { fill: #efe6d4; stroke: #efe6d4; stroke-width: 0.6 }
.clay { fill: var(--parcel); stroke: color-mix(in srgb, var(--parcel) 65%, #33271f); transition: fill 0.15s }
path { fill: none; stroke-linecap: round }
.glint { stroke: #ffffff59; stroke-width: 1.6 }
.shade { stroke: #33271f26; stroke-width: 2.6 }
.specks { stroke: #33271f24; stroke-width: 1.5 }
text { font: 700 14px var(--font-heading); fill: #21170fb3; text-anchor: middle }

.joint { stroke: var(--pencil, #4a3b30); stroke-width: var(--joint-width, 3.4) }
.tie { stroke: var(--pencil, #4a3b30); stroke-width: 2 }
.implied-tie { stroke: #8fa3b3; stroke-width: 1.3 }

@media (prefers-reduced-motion: no-preference) {
  .body { animation: settle 0.16s ease-out }
}

@keyframes settle { from { translate: 0 -4px; opacity: 0.7 } }
