.status-bar { display: flex; align-items: center; justify-content: space-between; gap: 8px; min-height: 46px; padding: 0 2px }
p { color: var(--faded); font-size: 14px; line-height: 1.25 }
.broken { color: var(--red); font-weight: 700 }
button { flex: none; border: 0; color: #21170f; background: var(--parcel) }
