.segmented { display: flex }
.segmented button { flex: 1 }

.announcement { font-size: 0.9rem }

.reminder {
  display: block;
  width: 30px;
  height: 16px;
  max-width: 90%;
  fill: currentColor;
  opacity: 0.75;
}

.frame { fill: none; stroke: currentColor }

.verdict { display: grid; gap: 6px }

.bar {
  display: grid;
  grid-template-columns: 5.6rem 1fr 1.4rem;
  align-items: center;
  gap: 8px;
  font-size: 0.9rem;
}

.bar strong { text-align: right }
.track { height: 12px; border-radius: 6px; background: var(--card); overflow: hidden }
.track span { display: block; height: 100%; background: var(--enamel) }
