.stars { fill: #fff }

.rain { stroke: #b9d4ea88; stroke-width: 1.2; --drift: -28px 126px; animation: drift .8s linear infinite }
.snow { fill: #fff; --drift: 22px 90px; animation: drift 6s linear infinite }
.firefly { fill: #f4f79a; stroke: #f4f79a33; stroke-width: 7; --drift: 12px -26px; animation: drift 5s ease-in-out infinite }
.gust { fill: none; stroke: #a9a3d655; stroke-width: 1.4; --drift: 260px 10px; animation: drift 2.2s linear infinite }
.fog { --drift: 150px 0; animation: drift 22s linear infinite }

@keyframes drift {
  from { opacity: 0 }
  30%, 70% { opacity: 1 }
  to { opacity: 0; translate: var(--drift) }
}
