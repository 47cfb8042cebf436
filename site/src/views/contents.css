header { display: flex; flex-wrap: wrap; gap: .5rem; align-items: center; justify-content: space-between; margin-bottom: 1.4rem; font: .85rem var(--font-sans) }
nav { display: flex; gap: clamp(.15rem, .6vw, .4rem) }
nav button { display: grid; place-content: center; width: 2rem; height: 2rem; min-height: 0; padding: 0; border: 1px solid var(--rule); border-radius: 50%; color: var(--voice); cursor: pointer }
nav button:hover:enabled { border-color: var(--voice) }
nav button:disabled { border-color: transparent; color: var(--soft); opacity: .5; cursor: default }
nav button[aria-current=page] { background: var(--voice); color: var(--paper); font-weight: 600 }
