.catalog { width: min(1000px, 100vw - 16px); max-width: none; background: var(--paper) }
header { display: flex; flex-wrap: nowrap; align-items: start; justify-content: space-between; padding-bottom: 10px; border-bottom: 3px double var(--faded) }
h2 { font: 700 26px / 1.2 var(--font-heading); color: var(--red) }
p { font: italic 14px var(--font-heading); color: var(--faded) }
h3 { margin: 10px 6px 2px; font: 700 18px var(--font-heading); color: var(--red) }
.listings { display: grid; grid-template-columns: repeat(auto-fill, minmax(min(200px, 40%), 1fr)); gap: 8px }

.listing {
  display: grid;
  align-content: start;
  justify-content: stretch;
  gap: 2px;
  padding: 6px;
  border-radius: 4px;
  text-align: left;
  white-space: normal;
  overflow-wrap: anywhere;

  &:hover { background: var(--desk) }
  &[aria-current="true"] { box-shadow: 0 0 0 2px var(--blue) }
}

.gift { display: grid; grid-template-rows: 1fr auto; min-width: 0 }
.gift > .ghost { justify-self: start; color: var(--faded) }
.picture { height: 132px; margin-bottom: 3px }
b { font: 700 14px var(--font-heading) }
.sender { font: italic 13px var(--font-heading) }
small { font: 12px var(--font-typed); color: var(--faded) }
.built { color: var(--green); font-weight: 700 }
