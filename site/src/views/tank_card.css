article {
  display: flex;
  flex-direction: column;
  gap: 0.7rem;
  min-width: 0;
  height: 100%;
  padding: 0.85rem;
  border: 1px solid var(--border);
  border-radius: var(--panel-radius);
  background: var(--card);
}
article.wet { border-color: var(--bath); box-shadow: 0 0 2rem -1rem var(--bath) }
article.late { border-color: var(--alarm); box-shadow: 0 0 2rem -0.6rem var(--alarm) }

header { display: flex; flex: 1; gap: 0.6rem; align-items: start }
header > div { flex: 1; min-width: 0; overflow-wrap: anywhere }
h3 { margin: 0; font-size: 1.15rem; line-height: 1.15 }
p { margin: 0; color: var(--muted-foreground); font-size: 0.82rem }
.awaited { color: var(--paper); font-size: 0.95rem; font-weight: 600; overflow-wrap: anywhere }

.state { display: flex; gap: 0.9rem; align-items: center }
.state strong { display: block; color: var(--foreground); font-size: 2.3rem; line-height: 1.1 }
.wet .state strong { color: var(--bath) }
.late .state :is(span, strong) { color: var(--alarm) }

ol { display: grid; gap: 2px; margin: 0; padding: 0; list-style: none }
li {
  --tint: color-mix(in srgb, var(--bath) 13%, transparent);
  display: flex;
  gap: 0.4rem;
  align-items: baseline;
  min-width: 0;
  margin: 0;
  padding: 0.15rem 0.4rem;
  border-left: 3px solid var(--bath);
  background-image: linear-gradient(var(--tint), var(--tint));
  background-repeat: no-repeat;
  font-size: 0.84rem;
}
li.current { --tint: color-mix(in srgb, var(--bath) 28%, transparent); background-color: #ffffff0d }
li b { font-weight: 600 }
li small { flex: 1; overflow: hidden; color: var(--muted-foreground); font-size: 0.75rem; text-overflow: ellipsis; white-space: nowrap }
li em { color: var(--bath); font-size: 0.72rem; font-style: normal }
