.chart {
  display: grid;
  grid-template-columns: fit-content(10rem) minmax(0, 1fr);
  column-gap: 1.2rem;
  padding: 0.7rem 1rem;
  border: 1px solid var(--border);
  border-radius: var(--panel-radius);
  background: var(--card);
}
.name { display: flex; gap: 0.5rem; align-items: center; min-width: 0; margin: 0; font-size: 0.85rem }
.owners { overflow: hidden; text-overflow: ellipsis; white-space: nowrap }

svg { display: block; width: 100%; height: 32px }
.axis { grid-column: 2; height: 20px; overflow: visible }
.axis text { fill: var(--muted-foreground); font-size: 0.72rem; text-anchor: middle }
.hands { border-radius: 3px; background: #ffffff10 }
.bath { fill: var(--bath); opacity: 0.8 }
.job { fill: var(--paper) }
.past { fill: var(--card); opacity: 0.65 }
.present { fill: var(--alarm) }

.legend { display: flex; flex-wrap: wrap; gap: 0 0.8rem; margin: 0; padding: 0; font-size: 0.8rem; list-style: none }
.legend li { margin: 0 }
.legend li::before { content: "■ "; color: var(--bath, var(--paper)) }

@media (max-width: 40rem) {
  .owners, .axis text:nth-child(even) { display: none }
}
