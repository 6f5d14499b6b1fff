.roof { stroke: #4a3b30; stroke-width: 1.3; stroke-linejoin: round; stroke-linecap: round }
.boards { fill: url(#boards) }
.slates { fill: url(#slates) }
.straw { fill: url(#straw) }
.ridge { stroke: #a47f3b; stroke-width: 13; stroke-dasharray: 0 10 }
.eaves { fill: none; stroke: #4d5c70; stroke-width: 9 }
.vent { fill: var(--glass, #46647d); stroke: #fffdf7; stroke-width: 4 }
.gutter { fill: #d9cfbc }
.chimney { fill: #b25f47 }
.pole { stroke-width: 2.5 }
.finial { fill: #edc55f }
.flag { fill: var(--red) }
.smoke { display: var(--smoke, none); fill: #fff; stroke: none; opacity: 0 }

@media (prefers-reduced-motion: no-preference) {
  .smoke { animation: rise 4.5s linear infinite }
}

@keyframes rise {
  15% { opacity: 0.6 }
  to { transform: translate(14px, -36px) scale(2.2) }
}
