.bar { display: flex; flex-wrap: wrap; align-items: center; justify-content: end; margin: -.5rem -.6rem .6rem 0; font: .85rem var(--font-sans) }
.name { flex: 1 0 4rem; overflow: hidden; margin: 0; color: var(--soft); font: italic 1rem var(--font-story); text-overflow: ellipsis; white-space: nowrap }
