.directions { display: flex; align-items: center; min-height: 40px; padding: 0 2px; color: var(--faded); font-size: 14px; line-height: 1.25 }
.pen { display: flex; align-items: center; gap: 6px }
.measurements { grid-template-columns: 1fr 1fr 1.4fr }

.colors {
  display: grid;
  grid-template-columns: repeat(12, 1fr);
  gap: 4px;
  order: 1;
  width: 100%;

  & button { padding: 0; border: 0; color: #21170f; background: var(--parcel); font-weight: 700 }
  & button[aria-pressed="true"] { box-shadow: inset 0 0 0 3px var(--ink), inset 0 0 0 5px var(--paper) }
}

@media (max-width: 560px) {
  .pen { flex-direction: column; gap: 0; font-size: 12px }
  .colors { grid-template-columns: repeat(6, 1fr); order: 0; flex: 1 }
}
