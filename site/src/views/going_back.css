.way-back { position: relative }

/* `top` is half of its height. A translate would leave it between two pixels, where Chromium draws
   its lower edge as a line. */
.way-back > * { position: absolute; top: -.9rem; right: 0; width: auto; min-height: 0; padding: .45rem 0 .45rem .7rem; background: var(--paper); color: var(--soft); font: .75rem/1.2 var(--font-sans); transition: background 1.2s }
.way-back button { color: var(--yours); cursor: pointer }
.way-back button:hover { text-decoration: underline; text-underline-offset: .25em }

.notice { outline: none; scroll-margin-top: 40dvh }
