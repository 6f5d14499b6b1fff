.help { background: var(--paper) }
h2 { font: 700 22px var(--font-heading); color: var(--red); outline: none }
p { margin: 10px 0; color: var(--ink) }
