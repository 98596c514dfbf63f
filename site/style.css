@import "stet/look";

@palette { color: #f2683c; gray: warm }

/* Each view's own styles are beside it, in src/views. These are the ones that they share. */
:root {
  --font-heading: "Iowan Old Style", Charter, Georgia, "Liberation Serif", serif;
  --panel-radius: 0.8rem;
  --alarm: #ff6257;
  --paper: #f3e7dc;
  --ink: #170f0d;
}

[data-bath="develop"] { --bath: #f7a440 }
[data-bath="stop"] { --bath: #c5dc6b }
[data-bath="fix"] { --bath: #c9a0f5 }
[data-bath="wash"] { --bath: #66c2e0 }

.darkroom {
  min-height: 100dvh;
  padding: 0 max(1rem, (100vw - 84rem) / 2) 3rem;
  background: radial-gradient(60rem 26rem at 8% 0, #8a1c0c4d, transparent), var(--background);
  font-variant-numeric: tabular-nums;
}

h2, h3 { font-family: var(--font-heading) }
main { display: grid; grid-template-columns: minmax(0, 1fr); gap: 1.1rem }

.section-head { display: flex; flex-wrap: wrap; gap: 0.3rem 0.7rem; align-items: center; margin-bottom: 0.55rem }
.section-head h2 { margin: 0; font-size: 1.25rem }
.section-head p { flex: 1 1 14rem; margin: 0; color: var(--muted-foreground); font-size: 0.88rem }

.tank-number {
  display: inline-grid;
  flex: none;
  place-items: center;
  width: 1.75em;
  height: 1.75em;
  border-radius: 50%;
  background: var(--paper);
  color: var(--ink);
  font-weight: 700;
}

/* Only the form scrolls, so the cue above it stays in sight. */
.form-dialog { flex-direction: column-reverse; width: 34rem; padding: 0; overflow: hidden }
.form-dialog[open] { display: flex }
.form-dialog form { min-height: 0; margin: 0; padding: 1.5rem; overflow-y: auto }
.field-pair { display: grid; grid-template-columns: repeat(2, minmax(0, 1fr)); gap: 0.8rem; align-items: start }

.banner {
  display: flex;
  flex-wrap: wrap;
  gap: 0.4rem 1rem;
  align-items: center;
  padding: 0.4rem 0.5rem 0.4rem 1rem;
  border: 1px dashed #7a5236;
  border-radius: var(--panel-radius);
}
.banner p { flex: 1 1 16rem; margin: 0; font-size: 0.9rem }
