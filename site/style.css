@import "stet/look";

@palette { color: #5b5fb0 }

/* Your order is read by night, and hers by moonlight. */
:root {
  --font-story: "Iowan Old Style", "Palatino Linotype", Palatino, Georgia, "Liberation Serif", serif;
  --paper: light-dark(#eef0f7, #12132a);
  --ink: light-dark(#1d2040, #f3eee4);
  --soft: light-dark(#565b7c, #aeadc8);
  --rule: light-dark(#d0d4e4, #2d2f50);
  --yours: light-dark(#8a5200, #f3c070);
  --hers: light-dark(#245ca8, #9ccbff);
  --ache: light-dark(#ad2f56, #f59db2);
}

body { background: var(--paper); color: var(--ink); transition: background 1.2s }

.by-you { --voice: var(--yours) }
.by-her { --voice: var(--hers) }

.book { display: grid; grid-template-columns: minmax(0, 1fr) minmax(0, 1fr); min-height: 100dvh; background: none; color: var(--ink); font: 1rem/1.5 var(--font-story) }
.book > aside { position: sticky; top: 0; display: flex; flex-direction: column; height: 100dvh; overflow-y: auto; border-right: 1px solid var(--rule) }
.sky { flex: 1 0 15rem }
.book > main { display: flex; flex-direction: column; width: 100%; max-width: 44rem; margin-inline: auto; padding: 1.4rem clamp(1rem, 4vw, 3rem) 3rem }

.eyebrow { margin: 0; color: var(--soft); font: 600 .72rem/1.4 var(--font-sans); letter-spacing: .14em; text-transform: uppercase }

.notice { display: flex; flex-wrap: wrap; gap: .3rem 1rem; align-items: center; margin-bottom: 1.3rem; padding: .6rem 1rem; border: 1px dashed var(--yours); border-radius: .6rem; font-family: var(--font-sans) }
.notice p { flex: 1 1 11rem; min-width: 0; margin: 0; color: var(--soft); font: italic 1rem/1.4 var(--font-story); overflow-wrap: anywhere }

/* The choices are far down the page, so this warning stays in sight. */
.unsaved { position: sticky; top: .5rem; z-index: 1; margin: 0 0 1rem; font: .85rem/1.4 var(--font-sans) }

[role=tablist] { margin-bottom: .8rem; font-family: var(--font-sans) }

.onward { height: auto; padding: .7rem 1.6rem; border: 0; border-radius: 2rem; background: var(--voice, var(--yours)); color: var(--paper); font: 600 1.1rem var(--font-story) }
.onward:hover { filter: brightness(1.12) }

@keyframes appear { from { opacity: 0; translate: 0 .3rem } }

/* Buttons that wait for the lines above them. The clip keeps clicks off them until they've half
   faded in, as pointer-events would, but without sending every page test to Chromium. */
.after-the-lines { animation: follow .7s .9s backwards }
.after-the-lines:focus-within { animation-duration: 0s; animation-delay: 0s }
@keyframes follow { from { opacity: 0; translate: 0 .3rem; clip-path: inset(50%) } }

/* On a narrow screen the story goes under the picture. */
@media (max-width: 860px) {
  .book { display: flex; flex-direction: column }
  .book > aside { display: contents }
  .sky { flex: 0 0 min(72vw, 45dvh) }
}

@media (prefers-reduced-motion: reduce) {
  *, ::before, ::after { animation: none !important; transition: none !important }
}
