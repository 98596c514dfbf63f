ul { display: grid; grid-template-columns: repeat(auto-fill, minmax(16.5rem, 1fr)); gap: 0.8rem; margin: 0; padding: 0 }
li {
  display: flex;
  gap: 0.8rem;
  align-items: start;
  margin: 0;
  padding: 0.85rem;
  border: 1px solid var(--border);
  border-radius: var(--panel-radius);
  background: var(--card);
}
li > div { flex: 1; min-width: 0; overflow-wrap: anywhere }
h3 { margin: 0; font-size: 1.1rem }
p { margin: 0; color: var(--muted-foreground); font-size: 0.8rem }
.count, .out { color: var(--bath); font-size: 0.92rem }
.out.short { color: var(--alarm) }

/* The level shows the life that's left, and its dim part is what the tanks have reserved. */
svg { flex: none; width: 3rem }
.glass { fill: #21140e; stroke: #7a5236; stroke-width: 2 }
.cap { fill: #cdbdb2 }
.unspent { fill: var(--bath); opacity: 0.35 }
.free { fill: var(--bath) }
