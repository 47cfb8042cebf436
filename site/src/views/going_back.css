.way-back { position: relative }
.way-back > * { position: absolute; top: 0; right: 0; width: auto; min-height: 0; padding: .45rem 0 .45rem .7rem; translate: 0 -50%; background: var(--paper); color: var(--soft); font: .75rem/1.2 var(--font-sans); transition: background 1.2s }
.way-back button { color: var(--yours); cursor: pointer }
.way-back button:hover { text-decoration: underline; text-underline-offset: .25em }

.gone-back { display: flex; flex-wrap: wrap; gap: .3rem 1rem; align-items: center; margin-bottom: 1.3rem; padding: .6rem 1rem; border: 1px dashed var(--yours); border-radius: .6rem; font-family: var(--font-sans); outline: none; scroll-margin-top: 40dvh }
.gone-back p { flex: 1 1 14rem; min-width: 0; margin: 0; color: var(--soft); font: italic 1rem/1.4 var(--font-story); overflow-wrap: anywhere }
