.product {
  flex: 1 18rem;
  height: clamp(15rem, 34vw, 27rem);
  padding: 1.5rem;
  border-radius: 0.8rem;
  background: radial-gradient(circle at 50% 40%, #fffaf0, #efe3c8);
  fill: currentColor;
  stroke: #2b2620;
  stroke-linejoin: round;
  transition: color 0.4s;
}

.shade { fill: rgb(0 0 0 / 14%); stroke: none; }
.glass { fill: rgb(255 255 255 / 55%); }
.metal { fill: #d9d9d6; }
.wire { fill: none; stroke-width: 0.6; opacity: 0.45; }

.bars { width: 11rem; border-radius: 0.3rem; background: white; fill: black; }
.bars rect { shape-rendering: crispEdges; }
.bars text { font: 9px monospace; letter-spacing: 1.5px; text-anchor: middle; }

@media (prefers-reduced-motion: no-preference) {
  .blades { transform-origin: 100px 78px; animation: wind-down 4s ease-out; }
}

@keyframes wind-down { to { rotate: 3turn; } }
