ul { display: grid; gap: 12px; margin: 0; padding: 0; list-style: none }
li { display: grid; grid-template-columns: 124px 1fr; align-items: center; gap: 14px; line-height: 1.35 }
.forbidden { --pencil: #e01b10; --joint-width: 8; stroke: #e01b10; stroke-width: 6; stroke-linecap: round }
