.standing { border-top: 5px solid var(--red); outline: none }
.ready { border-top-color: var(--green) }
.ready h3 { color: var(--green) }
[role="status"] { display: grid; gap: 4px }
ul { margin: 0; padding-left: 18px }

/* In a single column, this goes right under the wall. */
@media (max-width: 1000px) {
  .standing { order: -1 }
}
