figure { margin: 0 }
svg { overflow: visible }

.price-chart {
  display: block;
  width: calc(100% - 3rem);
  height: 14rem;
  margin: 1rem 1.5rem 2.25rem;
}

.lowest { --color: var(--primary-text); stroke-width: 3 }
.offered { --color: var(--counter); --style: dashed; stroke-width: 2; stroke-dasharray: 7 5 }
.listed { --color: var(--muted-foreground); --style: dotted; stroke-dasharray: 2 4 }
.axis { --color: var(--muted-foreground) }
.off-season { --color: var(--decline-paper); fill: var(--color); fill-opacity: 0.6 }
.too-low { fill: var(--primary-text); fill-opacity: 0.1 }

line, polyline {
  fill: none;
  stroke: var(--color);
  stroke-linejoin: round;
  vector-effect: non-scaling-stroke;
}

circle {
  fill: var(--card);
  stroke: var(--primary-text);
  stroke-width: 2;
}

text {
  fill: var(--muted-foreground);
  font-size: 0.8rem;
  text-anchor: middle;
}

.price {
  fill: var(--foreground);
  font-weight: 600;
  stroke: var(--card);
  stroke-width: 4;
  stroke-linejoin: round;
  paint-order: stroke;
}

figcaption {
  display: flex;
  flex-wrap: wrap;
  justify-content: center;
  gap: 0.25rem 1.25rem;
  font-size: 0.8rem;
}

figcaption span::before {
  content: "";
  display: inline-block;
  width: 1.25rem;
  margin-right: 0.4rem;
  border-top: 3px var(--style, solid) var(--color);
  vertical-align: middle;
}

figcaption .off-season::before { border-top-width: 0.75rem }
