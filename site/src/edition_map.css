.edition-map { display: grid; grid-template-columns: minmax(0, 3fr) minmax(0, 2fr) minmax(0, 3fr); row-gap: .5rem }
.later { grid-column: 3 }
ol { margin: 0; padding: 0; list-style: none }

/* Every row has the same height, so that the ribbons meet their lessons. */
ol { display: grid; grid-auto-rows: 4rem; align-content: start }
li { display: flex; align-items: center; gap: .5rem; min-width: 0; margin-block: .25rem; padding-inline: .75rem; border: 1px solid var(--border); border-radius: var(--radius); background: var(--card) }
li > div { flex: 1; min-width: 0 }
strong, small { display: block; overflow: hidden; text-overflow: ellipsis; white-space: nowrap }
small { color: var(--muted-foreground) }

.ribbons { position: relative }
svg { position: absolute; width: 100%; height: 100% }
path { fill: none; stroke: var(--primary-text); opacity: .35; vector-effect: non-scaling-stroke }

@media (max-width: 40rem) {
  .edition-map { grid-template-columns: minmax(0, 1fr) 3rem minmax(0, 1fr) }

  /* A badge or a control goes under its lesson, where it leaves room for the title. */
  ol { grid-auto-rows: calc(5.5rem + var(--control-height, 0rem)) }
  li { flex-direction: column; align-items: start; justify-content: center; gap: .15rem }
  li > div { flex: none; max-width: 100% }
}
