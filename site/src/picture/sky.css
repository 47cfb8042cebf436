.sky { --zenith: #141745; --midair: #33306f; --horizon: #96608c; --far: #2e2858; --hill: #1a1839; position: relative; overflow: hidden }
.night-2 { --zenith: #111d30; --midair: #233a52; --horizon: #4a6b7e; --far: #203446; --hill: #132130 }
.night-3 { --zenith: #171f42; --midair: #334272; --horizon: #7585b0; --far: #97a4c8; --hill: #ccd5ea }
.night-4 { --zenith: #102a4c; --midair: #1b5566; --horizon: #d3a869; --far: #1f4a48; --hill: #102f30 }
.night-5 { --zenith: #08081a; --midair: #17132e; --horizon: #382749; --far: #181329; --hill: #0c0a1a }
.night-6 { --zenith: #22243c; --midair: #414059; --horizon: #8a7880; --far: #484358; --hill: #2c283b }
.night-7 { --zenith: #27306b; --midair: #75558d; --horizon: #f5a680; --far: #70496f; --hill: #39294e }

svg { position: absolute; inset: 0; width: 100%; height: 100%; overflow: visible }

.world { transition: rotate 2.4s cubic-bezier(.6, 0, .3, 1) }
.turned .world { rotate: 180deg }

.orbit { --from: -420px 40px; animation: arrive 2.4s cubic-bezier(.1, .6, .2, 1) }
.turned .orbit { --from: 420px 40px }
@keyframes arrive { from { opacity: 0; translate: var(--from) } }

.zenith { stop-color: var(--zenith) }
.midair { stop-color: var(--midair) }
.horizon { stop-color: var(--horizon) }
.far { fill: var(--far) }
.hill { fill: var(--hill) }
.near { fill: #0a0a1e44 }
stop, .far, .hill { transition: stop-color 1.5s, fill 1.5s }

.stone { fill: #4d4773 }
.mortar { stroke: #353058; stroke-width: 2 }
.vane { fill: none; stroke: #8680ab; stroke-width: 1.6 }
.house { fill: #3d3760 }
.window { fill: #ffd98a }

.moon { --ground: #29274a; --crater: #211f3e; --flame: #17132e; --iron: #56517d }
.moon.lit { --ground: #ece9df; --crater: #d6d3d0; --flame: #ffe6a6; --iron: #aaa6c8 }
.ground { fill: var(--ground) }
.crater { fill: var(--crater) }
.hut { fill: var(--iron) }
.roof { fill: color-mix(in srgb, var(--iron), #7a3350 60%) }
.post { stroke: var(--iron); stroke-width: 3 }
.lantern { fill: var(--flame); stroke: var(--iron); stroke-width: 1.5 }
.lamplight { animation: flicker 3s ease-in-out infinite alternate }
@keyframes flicker { to { opacity: .7 } }
