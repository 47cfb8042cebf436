.accounts { display: grid; grid-template-columns: 1fr 1fr; gap: .5rem 1.8rem; align-content: start; min-height: 22rem; padding: .7rem clamp(1rem, 2vw, 2rem) 1rem }
.across { grid-column: 1 / -1 }

.debts h2 { margin-bottom: .3rem; color: var(--voice); font-size: .66rem }
p { margin: 0; color: var(--soft); font-size: .95rem; font-style: italic }
ul { margin: 0; padding: 0; list-style: none }
li { display: flex; gap: .6rem; align-items: baseline; justify-content: space-between; margin: 0; font-size: .95rem; line-height: 1.4 }
small { color: var(--voice); font: .72rem var(--font-sans); white-space: nowrap }

.kept, .kept small { color: var(--soft) }
.due small { padding: .05rem .45rem; border-radius: 1rem; background: var(--voice); color: var(--paper); font-weight: 600 }

@media (max-width: 860px) {
  .accounts { order: 1; min-height: 0; border-top: 1px solid var(--rule) }
}

@media (max-width: 520px) {
  .debts { grid-column: 1 / -1; margin-bottom: .6rem }
}
