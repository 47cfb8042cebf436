.choices { display: grid; gap: .55rem; padding-top: 1.3rem; border-top: 1px solid var(--rule) }
h2 { margin: 0 0 .2rem; color: var(--yours); font: italic 1.3rem var(--font-story) }

.choice {
  display: flex;
  gap: 1rem;
  align-items: center;
  justify-content: space-between;
  padding: .7rem 1rem;
  border: 1px solid color-mix(in srgb, var(--yours) 40%, transparent);
  border-radius: .6rem;
  background: color-mix(in srgb, var(--yours) 6%, transparent);
  text-align: start;
  white-space: normal;
  cursor: pointer;
  transition: background .15s, border-color .15s;
}
.choice:hover:enabled { border-color: var(--yours); background: color-mix(in srgb, var(--yours) 15%, transparent) }
.wording { display: grid; gap: .1rem }
.prompt { font: 1.15rem/1.35 var(--font-story) }
small { color: var(--soft); font: .78rem/1.4 var(--font-sans) }

.choice:disabled { padding-block: .4rem; border-color: var(--rule); background: none; color: var(--soft); opacity: 1; cursor: not-allowed }
.choice:disabled .prompt { font-size: 1rem; text-decoration: line-through 1px }
.tried { margin-left: auto; padding: .05rem .5rem; border: 1px solid currentColor; border-radius: 1rem; color: var(--soft); font: .72rem/1.4 var(--font-sans) }
