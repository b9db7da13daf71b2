.timeline { --names: 8.5rem; display: grid; gap: 0.3rem; margin: 0; font-size: 0.875rem }
.axis { position: relative; height: 1.1rem; margin-left: var(--names); color: var(--muted-foreground); font-size: 0.72rem; container-type: inline-size }
.axis span { position: absolute; white-space: nowrap }
.lane { display: grid; grid-template-columns: var(--names) 1fr; align-items: center }
.who { overflow: hidden; padding-right: 0.5rem; text-overflow: ellipsis; white-space: nowrap }

.track {
  position: relative;
  height: 1.7rem;
  background: linear-gradient(to right, var(--border) 1px, transparent 0) 0 / calc(100% / var(--hours)) 100%;
}

.bar { position: absolute; inset-block: 0; overflow: hidden; border-radius: 5px; font-size: 0.7rem; line-height: 1.7rem; text-align: center; text-overflow: ellipsis; white-space: nowrap }
.duty { background: color-mix(in srgb, var(--fluent) 20%, transparent) }
.visitor { background: color-mix(in srgb, var(--good) 28%, transparent) }
.free { border: 1.5px dashed var(--fluent) }
.taken { background: light-dark(#5f5b55, #b5afa6); color: var(--background); box-shadow: 0 0 0 1px var(--card) }
.moving { background: repeating-linear-gradient(135deg, var(--muted-foreground) 0 1.5px, transparent 0 5px); color: transparent }
.proposed { background: var(--fluent) }
.now { width: 2px; background: light-dark(#d23f31, #ff8a7d) }
.track .now { position: absolute; inset-block: -0.15rem; pointer-events: none }

figcaption { display: flex; flex-wrap: wrap; gap: 0.25rem 1rem; margin: 0.25rem 0 0 var(--names); color: var(--muted-foreground); font-size: 0.78rem }
figcaption span { display: flex; align-items: center; gap: 0.35rem }
figcaption i { height: 0.75rem; border-radius: 3px }
figcaption i:not(.now) { width: 0.75rem }

@container (max-width: 34rem) {
  .axis span:nth-child(even) { display: none }
}

@media (max-width: 40rem) {
  .timeline { --names: 0rem }
  .lane { grid-template-columns: 1fr }
  .bar { color: transparent }
}
