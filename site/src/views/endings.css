.ending { padding: 1.5rem; border: 1px solid var(--voice); border-radius: .8rem; background: color-mix(in srgb, var(--voice) 8%, transparent) }
h2 { margin: 0; color: var(--voice); font: italic 1.6rem var(--font-story) }
p { margin: .6rem 0 1.2rem; font-size: 1.1rem }
