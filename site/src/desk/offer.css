.offer {
  display: flex;
  flex-wrap: wrap;
  align-items: baseline;
  gap: 6px 10px;
  padding: 8px 12px;
  border: 2px dashed var(--faded);
}

h3 { font: 700 16px var(--font-heading) }
p { flex: 1 1 15em; font: 14px var(--font-typed) }
.buttons { display: flex; gap: 6px }
.offer :global(button) { background: var(--desk) }
