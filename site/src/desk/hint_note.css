.hint { gap: 7px; border-top: 5px solid var(--blue) }
ul { margin: 0; padding: 0; list-style: none }

.dismissal {
  display: flex;
  align-items: center;
  justify-content: start;
  gap: 10px;
  width: 100%;
  padding: 5px 4px;
  border-radius: 4px;
  text-align: left;
  white-space: normal;

  &::before { content: "✕" / ""; color: var(--red) }
  &.examined { background: #b8322a17 }
}

svg { flex: none; width: 86px; height: 16px }
rect { fill: #f6d5cd; stroke: var(--red) }
path { stroke: #b8322a55 }
circle { fill: #fff; stroke: var(--blue); stroke-width: 1.6 }
.conclusion { font-weight: 700; color: var(--blue) }
.caveat { color: var(--faded); font-style: italic }

/* In a single column, a hint goes right under the wall. */
@media (max-width: 1000px) {
  .hint { order: -1 }
}
