path, rect, g { transition: fill 1.6s, opacity 1.6s }
.stars { fill: #fff; opacity: var(--night, 0) }
.cloud { fill: #fff; opacity: calc(0.85 - 0.72 * var(--night, 0)) }
.far-hills { --day: #b5d0bb }
.near-hills { --day: #9fc291 }
.grass { --day: #83ab6b }
.leaves { --day: #5f9160 }
.far-hills, .near-hills, .grass, .leaves {
  fill: color-mix(in srgb, var(--day), #1a2745 calc(62% * var(--night, 0)));
}

.footing { fill: #8d8374 }
.wood { fill: none; stroke: #5e4634; stroke-width: 5; stroke-linecap: round }
.mailbox { fill: #35598c }
.mail-flag { fill: var(--red) }
.textures { position: absolute; width: 0; height: 0 }
