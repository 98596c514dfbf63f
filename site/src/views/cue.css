section {
  --accent: var(--bath, var(--paper));
  overflow: hidden;
  border: 1px solid var(--border);
  border-radius: var(--panel-radius);
  background: var(--card);
  transition: background-color 0.3s, border-color 0.3s;
}
section[data-stage="late"] { --accent: var(--alarm) }
section[data-stage]:not([data-stage="ahead"]) {
  border-color: var(--accent);
  background: color-mix(in srgb, var(--accent) 12%, var(--card));
}

.cue { display: flex; gap: 0.6rem 2rem; align-items: center; min-height: 10.5rem; padding: 0.8rem 1.5rem }
p { margin: 0 }

.countdown { flex: none; min-width: 13rem }
.countdown span { color: var(--muted-foreground); font-size: 0.8rem; letter-spacing: 0.12em; text-transform: uppercase }
.countdown strong { display: block; color: var(--accent); font-size: 5.6rem; letter-spacing: -0.03em; line-height: 1 }

.instruction { flex: 1; min-width: 0; overflow-wrap: anywhere }
.instruction h2 { margin: 0; font-size: clamp(1.7rem, 4vw, 2.7rem); line-height: 1.1 }
.instruction p { font-size: 1.15rem }
.instruction button { margin-top: 0.5rem }
.use-water { color: var(--alarm); font-weight: 700 }

/* The names get just what's left of the tank's line, so that they can't push out what's to be poured. */
.members {
  display: inline-block;
  max-width: calc(100% - 5.5em);
  overflow: hidden;
  text-overflow: ellipsis;
  vertical-align: bottom;
  white-space: nowrap;
}
.filling { display: inline-block }

.preview { --bath: var(--foreground); display: grid; flex: 0 0 17rem; gap: 0.5rem; margin: 0; padding: 0; list-style: none }
.preview li { display: flex; gap: 0.6rem; align-items: center; margin: 0; font-size: 0.92rem }
.preview b { flex: 1; color: var(--bath); font-weight: 500 }
.preview time { color: var(--muted-foreground) }
.preview .late time { color: var(--alarm) }

/* There's always room for the button and the drain, so that the fields don't move as they come and go. */
.form-cue { display: grid; flex: none; grid-template-rows: auto 2.75rem; gap: 0.4rem; padding: 0.7rem 1rem; border-width: 0 0 1px; border-radius: 0 }
.form-cue button { height: 100% }
.job { display: grid; grid-template-columns: auto minmax(0, 1fr); grid-template-rows: auto auto minmax(1.25em, auto); column-gap: 1rem }
.job [role="timer"] { grid-row: span 2; min-width: 6.5rem }
.job [role="timer"] span { color: var(--muted-foreground); font-size: 0.8rem }
.job strong { display: block; color: var(--accent); font-size: 2.4rem; line-height: 1 }
.job h3 { margin: 0; font-size: 1.3rem }
.job :is(.drain, .use-water) { grid-column: 2; line-height: 1.25; overflow-wrap: anywhere }
.job h3 + p { min-height: 2.5em; line-height: 1.25; overflow-wrap: anywhere }

@media (max-width: 60rem) {
  .cue { flex-wrap: wrap; padding-inline: 1rem }
  .instruction { flex-basis: 16rem; min-height: 8.5rem }
  .preview { flex-basis: 100% }
}
