.stacks { display: flex; justify-content: center; gap: 2% }

figure { flex: 0 1 66px; min-width: 0 }
svg { display: block; width: 100%; border-bottom: 2px solid var(--foreground) }

figcaption {
  margin-top: 6px;
  font-size: clamp(0.58rem, 2vw, 0.8rem);
  line-height: 1.2;
  text-align: center;
}

path { fill: none }
.lean { stroke: var(--faint); stroke-width: 13 }
.kept .lean { stroke: #b8402f }
.kept .streak { stroke: #fdebd6; stroke-width: 3 }

text { fill: var(--foreground); font-size: 19px; font-weight: 700; text-anchor: middle }
tspan { fill: var(--muted-foreground); font-size: 13px; font-weight: 400 }
