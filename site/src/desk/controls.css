.toolbar { display: flex; flex-wrap: wrap; align-items: center; gap: 6px }
.history { display: flex; margin-right: auto }
.toolbar :global(button) { min-height: 40px }

.tools {
  display: flex;
  padding: 2px;
  border-radius: 8px;
  background: #efe4cf;

  & button { flex: 1; border: 0; box-shadow: none; background: none }
  & button:hover { background: #fff8 }
  & button[aria-pressed="true"] { color: var(--paper); background: var(--ink) }
}

@media (max-width: 560px) {
  .tools { width: 100% }
}
