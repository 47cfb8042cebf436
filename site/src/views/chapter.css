h1 { margin: .3rem 0 0; font: clamp(1.9rem, 3.4vw, 2.6rem)/1.1 var(--font-story); outline: none }
.narration { margin: 1rem 0 1.4rem; color: var(--soft); font-size: 1.1rem; font-style: italic }
footer { border-top: 1px solid var(--rule) }
