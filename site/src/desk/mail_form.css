.mail { background: var(--paper) }
h2 { font: 700 22px var(--font-heading); color: var(--red) }
form { gap: 4px; margin-top: 10px }
.remark { display: flex; margin: 0; font-size: 12px; color: var(--faded) }
.length { margin-left: auto; white-space: nowrap }
textarea { max-height: 7em }
.address { font: 12px var(--font-typed); word-break: break-all }
footer { margin-top: 10px }
