.slips { display: grid; grid-template-columns: repeat(auto-fill, minmax(190px, 1fr)); gap: 9px }

.slip {
  position: relative;
  display: grid;
  align-content: start;
  justify-content: stretch;
  gap: 8px;
  padding: 8px 8px 9px 17px;
  border-radius: 3px;
  text-align: left;
  background:
    radial-gradient(circle at 4.5px 50%, var(--desk) 1.8px, #0000 2.2px) 0 0 / 9px 11px repeat-y,
    linear-gradient(90deg, var(--parcel) 9px, #0000 0),
    var(--paper);
  box-shadow: var(--lifted);
  transition: rotate 0.12s, translate 0.12s;

  &:hover { translate: 0 -1px }
  &.delivered { background-color: #f5ecda }
  &[aria-pressed="true"] { rotate: -1.2deg; box-shadow: 0 0 0 2.5px var(--ink), var(--lifted) }
}

.address { font: 14px / 20px var(--font-typed); text-transform: uppercase; letter-spacing: 0.04em }
svg { position: absolute; top: 2px; right: 4px; width: 36px; height: 32px }
.items { display: flex; flex-wrap: wrap; gap: 3px; font: 700 12px / 19px var(--font-sans) }

.item {
  border-radius: 2px;
  text-align: center;
  color: #21170f;
  background: var(--parcel);
  box-shadow: inset 0 0 0 1px #33271f55;

  &.stamped { outline: 2px dotted var(--ink); outline-offset: -1px; margin-right: 2px }
  &.laid {
    color: var(--faded);
    font-weight: 400;
    outline-color: #33271f55;
    background: linear-gradient(#33271f66 0 0) center / 100% 1px no-repeat;
    box-shadow: inset 0 0 0 1px #33271f26;
  }
}

.postmark {
  position: absolute;
  top: 9px;
  right: 42px;
  padding: 0 5px;
  border: 1.5px solid;
  border-radius: 3px;
  rotate: -7deg;
  color: var(--green);
  font: 700 11px / 15px var(--font-typed);
  text-transform: uppercase;
}

@media (max-width: 560px) {
  .slips { grid-template-columns: repeat(3, 1fr); gap: 6px }
  .slip { gap: 5px; padding: 4px 4px 6px 13px }
  .address { font-size: 12px; letter-spacing: 0 }
  svg { width: 28px; height: 25px; right: 2px }
  .items { font-size: 10px; line-height: 16px }
  .postmark { top: auto; bottom: 6px; right: 6px; background: var(--paper) }
}
