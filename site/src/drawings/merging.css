.merging { display: block; width: 100%; max-width: 380px }

.funnel { fill: light-dark(#ecd9b4, #4d3f30) }
.new { fill: var(--enamel) }

text {
  dominant-baseline: central;
  fill: var(--foreground);
  font-size: 15px;
  font-weight: 700;
  text-anchor: middle;
}

.new-number { fill: #fff }
.label { fill: var(--muted-foreground); font-size: 13px; font-weight: 400; text-anchor: start }
