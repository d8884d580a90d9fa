.slicer { display: block; width: 100%; user-select: none }

.shade { fill: #00000022 }
.enamel { fill: var(--enamel) }
.guard { fill: none; stroke: var(--enamel); stroke-width: 13; stroke-linecap: round }
.pinstripe { fill: none; stroke: #e9c46a; stroke-width: 2; stroke-linecap: round }
.blade { fill: #c9ced3; stroke: #eef1f3; stroke-width: 3 }
.glint { fill: #ffffff88 }
.groove { fill: none; stroke: #a9b0b7 }
.steel { fill: #8d959d }
.brass, .bezel { fill: #d9ae52 }
.foot, .knob { fill: #3b2c25 }
.slab { fill: #c4503c; stroke: #7f271b; stroke-width: 2 }
.streaks { fill: none; stroke: #fdebd6; stroke-width: 6; stroke-linecap: round }

.face { fill: var(--cream) }
.tick { stroke: var(--pencil); stroke-width: 2 }
.needle { fill: var(--enamel); transition: rotate 0.25s ease-out }

text { text-anchor: middle; dominant-baseline: central; font-weight: 700 }
.dial-number { fill: var(--pencil); font-size: 15px }
.dial-number.set { fill: var(--enamel); font-size: 19px }
.reading { fill: var(--cream); font-size: 30px }

@media (prefers-reduced-motion: no-preference) {
  .cutting .carriage { animation: stroke 0.35s ease-in-out }
  .cutting .glint { animation: spin 0.35s ease-in-out }
}

@keyframes stroke { 50% { translate: 46px 0 } }
@keyframes spin { to { rotate: 180deg } }
