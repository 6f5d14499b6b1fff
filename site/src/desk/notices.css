.notices { position: sticky; top: 0; z-index: 1; display: grid; gap: 4px }
.alert { display: flex; align-items: center; justify-content: space-between; gap: 8px; padding: 6px 10px; box-shadow: var(--lifted); font-size: 14px; line-height: 1.3 }
button { flex: none; background: var(--paper) }

/* In a single column, they go above the wall. */
@media (max-width: 1000px) {
  .notices { order: -3 }
}
