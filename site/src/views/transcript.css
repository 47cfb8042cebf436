.exchange { display: grid; gap: .6rem; padding-block: 1.3rem; border-top: 1px solid var(--rule); outline: none; scroll-margin-top: 5rem }

.line { display: grid; grid-template-columns: 3rem 1fr; align-items: baseline; animation: appear .6s backwards }
.line p { grid-column: 2; margin: 0 }
.speaker { color: var(--voice); font: 600 .68rem var(--font-sans); letter-spacing: .14em; text-transform: uppercase }
.words { color: color-mix(in oklab, var(--voice) 45%, var(--ink)); font-size: 1.22rem; line-height: 1.4 }

.hurts .words { text-decoration: underline 1px var(--ache); text-underline-offset: .25em }
.line .thought { margin-top: .2rem; color: var(--ache); font-size: 1.02rem; font-style: italic }

.line .tag {
  justify-self: start;
  margin-top: .4rem;
  padding: .2rem .65rem;
  border: 1px dashed var(--voice);
  border-radius: .8rem;
  color: var(--voice);
  font: .78rem/1.4 var(--font-sans);
}
.line .kept { border-style: solid; background: color-mix(in srgb, var(--voice) 13%, transparent) }

.direction { display: flex; gap: .9rem; align-items: center; margin: 0; color: var(--soft); font-style: italic; animation: appear .6s }
