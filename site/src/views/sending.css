.sending { flex-basis: 100%; order: 1; min-width: 0; margin: .4rem .6rem .6rem 0 }
.sending p { margin: 0 0 .4rem; color: var(--soft) }
textarea { width: 100%; background: none; color: var(--soft); font-size: .75rem; word-break: break-all; resize: none }

h1 { margin: .3rem 0 0; font: clamp(1.9rem, 3.4vw, 2.6rem)/1.1 var(--font-story); outline: none }
.why { margin: 1rem 0 1.4rem; color: var(--soft); font-size: 1.1rem; font-style: italic }
