.backdrop {
  position: absolute;
  inset: 0;
  width: 100%;
  height: 100%;
  background: linear-gradient(var(--sky), var(--horizon) 58%);
}
.sun { fill: var(--sun); stroke: var(--sun); stroke-opacity: 0.3; stroke-width: 34 }
.cloud { fill: white; opacity: 0.65; animation: drift 50s ease-in-out infinite alternate }
.star { fill: white; opacity: 0.8 }
.lights { animation: shimmer 2.6s ease-in-out infinite alternate }
.snow { fill: color-mix(in srgb, white 70%, var(--far)) }
.far { fill: var(--far) }
.near { fill: color-mix(in srgb, var(--far) 72%, #1c2f38) }
.fjord { fill: color-mix(in srgb, var(--sky), var(--horizon)) }
.field { fill: var(--field) }
.meadow { fill: color-mix(in srgb, var(--field) 88%, #24401c) }
.church { fill: #f7f1e3 }
.church-roof { fill: #b5382e }
.rain {
  stroke: rgb(255 255 255 / 0.45);
  stroke-width: 1.5;
  stroke-dasharray: 20 100;
  animation: rain 0.4s linear infinite;
}

.hoarding rect { fill: #16365f }
.hoarding text { fill: #c6d5ea; font: 800 12px var(--font-sans); text-anchor: middle }
.hoarding.odd rect { fill: #dcd8cb }
.hoarding.odd text { fill: #16365f }

.ears { fill: #2f2724 }
.fleece { fill: #efe8d8; stroke: rgb(40 30 25 / 0.5); stroke-width: 1.2 }
.fleece-0 .fleece { fill: #5a504c }
.fleece-2 .fleece { fill: #b58f66 }
.pole { stroke: #2f2724; stroke-width: 2 }
.flag { fill: #02529c }
.cross { stroke: white; stroke-width: 4.5 }
.cross.inner { stroke: #dc1e35; stroke-width: 2.2 }
.cheering .spectator { animation: cheer 0.28s ease-out infinite alternate }

@keyframes drift { to { transform: translateX(140px) } }
@keyframes shimmer { to { opacity: 0.35 } }
@keyframes rain { to { stroke-dashoffset: -120 } }
@keyframes cheer { to { transform: translateY(-10px) } }
