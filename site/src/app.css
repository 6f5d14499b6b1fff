.page { max-width: 1380px; margin: 0 auto; padding: 18px 24px 20px; color: inherit; background: none }

header { display: flex; align-items: center; gap: 8px; margin-bottom: 12px }
header button { background: var(--paper); box-shadow: var(--lifted) }
h1 { margin-right: auto; font: italic 700 28px / 1.2 var(--font-heading); color: var(--blue) }

main { display: grid; grid-template-columns: minmax(0, 1fr) 440px; gap: 20px; align-items: start }
aside { display: flex; flex-direction: column; align-self: stretch; gap: 14px }

.designing { --under-easel: 46px }
.site { padding: 10px 12px 12px; border-radius: 4px; background: var(--paper); box-shadow: var(--lifted) }
.caption { display: flex; align-items: baseline; justify-content: space-between; gap: 8px; margin: 0 2px 8px }
h2 { overflow-wrap: anywhere; font: 700 20px / 1.3 var(--font-heading) }
hgroup { display: flex; flex-wrap: wrap; align-items: baseline; gap: 0 8px }
.sender { overflow-wrap: anywhere; font: italic 14px var(--font-heading); color: var(--faded) }
.count { font: 14px var(--font-typed); white-space: nowrap }

@media (min-width: 1001px) {
  .site { position: sticky; top: 12px }
}

/* The notes share the wall's column, so that a notice can stay in sight over both. */
@media (max-width: 1000px) {
  main { display: flex; flex-direction: column; align-items: stretch; gap: 10px }
  aside { display: contents }
  .site { order: -2 }
}

@media (max-width: 560px) {
  .page { padding: 14px 6px 20px }
  header { gap: 6px; margin: 0 0 6px 4px }
  h1 { font-size: 20px }
  h2 { font-size: 16px }
  .count { font-size: 12px }
  .site { padding: 6px 4px }
}
