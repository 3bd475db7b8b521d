@import "stet/look";
@palette { color: #f2a35e }

html, body { margin: 0; height: 100%; overflow: hidden; background: #1b1730; }
canvas { position: fixed; inset: 0; width: 100%; height: 100%; touch-action: none; }

.notice { position: fixed; inset: 40% 1rem auto; text-align: center; }

main { --ink: #fff6ec; --serif: "Iowan Old Style", Palatino, Georgia, serif; color: var(--ink); user-select: none; }
canvas { cursor: crosshair; outline: none; }

.captions {
  position: fixed; inset: 0 0 auto; padding: 1.1rem 1.5rem; pointer-events: none;
  display: flex; flex-wrap: wrap; justify-content: space-between; align-items: start; gap: 0.6rem 2rem;
  text-shadow: 0 1px 10px rgb(20 20 60 / 50%);
}
.captions h1 { margin: 0; font: 400 1.4rem/1.3 var(--serif); letter-spacing: 0.01em; }
.captions .story { margin: 0; font: italic 0.95rem/1.5 var(--serif); color: inherit; }
.captions dl { display: flex; gap: 0.75rem; margin: 0; }
.captions dl div { display: flex; flex-direction: column-reverse; width: 5.4rem; text-align: right; }
.captions dt { font-size: 0.68rem; letter-spacing: 0.12em; text-transform: uppercase; color: inherit; }
.captions dd { margin: 0; font: 1.2rem/1.5 var(--serif); font-variant-numeric: lining-nums tabular-nums; }

.invitation {
  position: fixed; inset: auto 1rem 4.5rem; width: fit-content; margin: 0 auto; padding: 0.45rem 1.2rem;
  border-radius: 2rem; background: rgb(22 14 28 / 72%); pointer-events: none;
  font: italic 1.05rem/1.4 var(--serif); text-align: center;
}

@media (max-height: 30rem) {
  .captions { padding: 0.5rem 1rem; zoom: 0.75; }
  .invitation { font-size: 0.85rem; }
}

@media (max-width: 46rem) and (orientation: portrait) {
  .invitation { font-size: 0.85rem; }
  .captions { flex-direction: column; }
  .captions dl div { text-align: left; }
}

.toolbar {
  position: fixed; left: 1rem; bottom: 1rem; padding: 0.25rem;
  display: flex; gap: 0.15rem; border-radius: 2rem; background: rgb(22 14 28 / 72%);
}
.toolbar button { border-radius: 2rem; color: var(--ink); }
.toolbar button[aria-pressed=true] { background: rgb(255 196 130 / 24%); }
