.paper {
  display: block;
  width: 100%;
  border-radius: 6px;
  background:
    radial-gradient(120% 90% at 30% 15%, #ffffff55, transparent 60%),
    radial-gradient(90% 90% at 100% 100%, #8a5a2022, transparent 70%),
    var(--paper);
  box-shadow: 0 1px 2px #3a220a33, 0 10px 24px -10px #3a220a66;
  user-select: none;
}

.numeral {
  fill: var(--pencil);
  font: italic 700 30px var(--font-heading);
  font-variant-numeric: lining-nums;
  text-anchor: middle;
}

.sticker circle { fill: var(--pencil); stroke: var(--cream); stroke-width: 4 }
.sticker.right circle { fill: var(--right) }
.sticker.wrong circle { fill: var(--enamel) }

.sticker text {
  fill: #fff;
  font-size: 36px;
  font-weight: 700;
  text-anchor: middle;
  dominant-baseline: central;
}
