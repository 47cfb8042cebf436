.way-back { position: relative }
.way-back > * { position: absolute; top: 0; right: 0; width: auto; min-height: 0; padding: .45rem 0 .45rem .7rem; translate: 0 -50%; background: var(--paper); color: var(--soft); font: .75rem/1.2 var(--font-sans); transition: background 1.2s }
.way-back button { color: var(--yours); cursor: pointer }
.way-back button:hover { text-decoration: underline; text-underline-offset: .25em }

.notice { outline: none; scroll-margin-top: 40dvh }
