svg { flex: none; width: 3.1rem; overflow: visible }
.body { fill: var(--background); stroke: #6b5a54; stroke-width: 2 }
.lid { fill: #b3382c }
.core { fill: #6b5a54 }
.reel { fill: #241b19; stroke: #cdbdb2; stroke-width: 1.5 }
.liquid { fill: var(--bath); transform-origin: 32px 78px }

@media (prefers-reduced-motion: no-preference) {
  .liquid { animation: fill 1.5s ease-out }
  .shaking { animation: invert 2.5s ease-in-out infinite }
}

@keyframes fill { from { scale: 1 0 } }
@keyframes invert { 50% { rotate: 170deg } }
