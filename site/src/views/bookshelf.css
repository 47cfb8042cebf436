h1 { margin: .3rem 0 1.2rem; font: clamp(1.9rem, 3.4vw, 2.6rem)/1.1 var(--font-story); outline: none }
.note { margin: 0 0 1.2rem; color: var(--soft); font-size: 1.1rem; font-style: italic }
ul { margin: 0; padding: 0; list-style: none }

.friendship { display: flex; flex-wrap: wrap; gap: .2rem 1.2rem; align-items: center; margin: 0; padding-block: .7rem; border-top: 1px solid var(--rule); font-family: var(--font-sans) }
.about { flex: 1 1 16rem; min-width: 0 }
.about h2 { margin: 0; color: var(--yours); font: 1.25rem/1.3 var(--font-story); overflow-wrap: anywhere }
.about small { color: var(--soft); font: .78rem/1.4 var(--font-sans) }
.actions { display: flex; margin-inline: -.6rem }
.unreadable h2 { color: var(--soft) }
.unreadable small { color: var(--ache) }
.problem { flex-basis: 100%; margin: 0; color: var(--ache); font-size: .85rem }
