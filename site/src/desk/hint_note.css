.hint { gap: 7px; border-top: 5px solid var(--blue) }
ul { margin: 0; padding: 0; list-style: none }

li {
  display: flex;
  align-items: center;
  gap: 6px;
  line-height: 1.3;

  &::before { content: "✕" / ""; color: var(--red) }
}

.sketches { display: flex; flex: none; flex-wrap: wrap; max-width: 45% }
.dismissal { padding: 7px 3px; border-radius: 4px }
.examined { background: #b8322a26 }
svg { display: block; width: auto; height: 17px }
rect { fill: #f6d5cd; stroke: var(--red) }
path { stroke: #b8322a55 }
circle { fill: #fff; stroke: var(--blue); stroke-width: 1.6 }
.conclusion { font-weight: 700; color: var(--blue) }
.caveat { color: var(--faded); font-style: italic }

/* In a single column, a hint goes right under the wall. */
@media (max-width: 1000px) {
  .hint { order: -1 }
}
