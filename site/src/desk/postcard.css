.postcard {
  border: 7px solid;
  border-image: repeating-linear-gradient(-45deg, var(--red) 0 12px, var(--paper) 0 20px, var(--blue) 0 32px, var(--paper) 0 40px) 7;
}

h3, p { font: italic 19px / 1.45 var(--font-heading); color: var(--blue) }
h3 { margin-top: 26px }
p { white-space: pre-wrap; overflow-wrap: anywhere }
.signature { text-align: right }
footer { flex-wrap: wrap }
svg { position: absolute; top: 6px; right: 8px; width: 112px; rotate: -8deg; fill: none; stroke: var(--red); opacity: 0.75 }
text { font: 700 12px var(--font-typed); fill: var(--red); stroke: none; text-anchor: middle }

@media (prefers-reduced-motion: no-preference) {
  .postcard { animation: arrive 0.6s ease-out }
}

@keyframes arrive { from { opacity: 0; translate: 0 -24px; rotate: 3deg } }
