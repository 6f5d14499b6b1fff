.toolbar { display: flex; flex-wrap: wrap; align-items: center; gap: 6px }
.history { display: flex; margin-right: auto }
.toolbar :global(button) { min-height: 40px }

/* They wrap as a last resort, as when the text is enlarged. */
.tools {
  display: flex;
  flex-wrap: wrap;
  padding: 2px;
  border-radius: 8px;
  background: #efe4cf;

  & button { flex: 1; border: 0; box-shadow: none; background: none }
  & button:hover { background: #fff8 }
  & button[aria-pressed="true"] { color: var(--paper); background: var(--ink) }
}

@media (pointer: coarse) {
  .tools button { padding-inline: 6px }
}

@media (max-width: 560px) {
  .tools { width: 100% }
  .tools button { gap: 4px; padding-inline: 2px }
}

@media (max-width: 360px) {
  .toolbar > :global(button) { gap: 4px; padding-inline: 7px }
}
