article { display: grid; gap: 1.4rem; justify-items: start; margin-block: auto }
h1 { margin: -.6rem 0 0; color: var(--yours); font: clamp(2.6rem, 5.4vw, 4.4rem)/1 var(--font-story); outline: none }
h1 em { display: block; color: var(--hers) }
.lead { margin: 0; font-size: 1.25rem }
dl { display: grid; grid-template-columns: auto 1fr; gap: .6rem 1.2rem; align-items: baseline; width: 100%; margin: 0; padding-block: 1.2rem; border-block: 1px solid var(--rule) }
dt { color: var(--yours); font: 600 .72rem var(--font-sans); letter-spacing: .14em; text-transform: uppercase }
dd { margin: 0; color: var(--soft); font-size: 1.12rem; font-style: italic }

form { display: grid; gap: .4rem; justify-items: start; width: 100% }
label { width: min(100%, 20rem); color: var(--soft); font: italic 1.12rem var(--font-story) }
input { background: none; color: var(--ink); font: 1.22rem var(--font-story) }
.problem { margin: 0; color: var(--ache); font: .85rem/1.4 var(--font-sans) }
.onward { margin-top: .8rem }

/* On a phone, the way in comes before the explanation, so that it's on the first screen. */
@media (max-width: 860px) {
  dl, dl + .lead { order: 1 }
}

@media (max-width: 860px) and (max-height: 760px) {
  .lead { order: 1 }
}
