@import "stet/look";
@palette { color: #f2a35e }

html, body { margin: 0; height: 100%; overflow: hidden; background: #1b1730; }
canvas { position: fixed; inset: 0; width: 100%; height: 100%; touch-action: none; }

.notice { position: fixed; inset: 40% 1rem auto; text-align: center; }

main { --ink: #fff6ec; --serif: "Iowan Old Style", Palatino, Georgia, serif; color: var(--ink); user-select: none; }
canvas { cursor: crosshair; outline: none; }

.overlay {
  --edge: 1.5rem; --glow: #ffc98f; --night: #281c2e;
  position: fixed; inset: 0; pointer-events: none; display: flex; flex-direction: column;
}

/* The room that the report and the notes share, which stops short of the toolbar. */
.below-captions { container: room / size; flex: 1; padding-bottom: 4.5rem; display: flex; flex-direction: column; }

.captions {
  padding: 1.1rem 1.5rem 0.6rem;
  display: flex; flex-wrap: wrap; justify-content: space-between; align-items: start; gap: 0.6rem 2rem;
  text-shadow: 0 1px 10px rgb(20 20 60 / 50%);
}
.captions h1 { margin: 0; font: 400 1.4rem/1.3 var(--serif); letter-spacing: 0.01em; }
.captions .story { margin: 0; font: italic 0.95rem/1.5 var(--serif); color: inherit; }
.captions dl { display: flex; gap: 0.75rem; max-width: 100%; margin: 0 0 0 auto; }
.captions dl div { display: flex; flex-direction: column-reverse; width: 5.4rem; text-align: right; }
.captions dt { font-size: 0.68rem; letter-spacing: 0.12em; text-transform: uppercase; color: inherit; }
.captions dd { margin: 0; font: 1.2rem/1.5 var(--serif); font-variant-numeric: lining-nums tabular-nums; }

.invitation {
  position: fixed; inset: auto 1rem 4.5rem; width: fit-content; margin: 0 auto; padding: 0.45rem 1.2rem;
  border-radius: 2rem; background: rgb(22 14 28 / 72%); pointer-events: none;
  font: italic 1.05rem/1.4 var(--serif); text-align: center;
}

/* With less room than this, it could cover the counts. */
@container room (height < 3.3rem) { .invitation { display: none; } }

.report {
  align-self: end; box-sizing: border-box; width: min(22rem, 100vw - 2 * var(--edge));
  margin: 0 var(--edge); padding: 0.45rem 0.7rem; border-radius: 0.7rem; background: rgb(22 14 28 / 72%);
}
.report h2 { margin: 0; font: 400 0.95rem/1.3 var(--serif); }
.report dl { display: flex; justify-content: space-between; margin: 0.1rem 0 0; }
.report dl div { display: flex; flex-direction: column-reverse; }
.report dt { font-size: 0.72rem; line-height: 1.3; color: inherit; white-space: nowrap; }
.report dd { margin: 0; font: 1.05rem/1.3 var(--serif); font-variant-numeric: lining-nums tabular-nums; }
.report .aim { margin: 0; font: italic 0.8rem/1.3 var(--serif); }
.report dl + .aim { margin-top: 0.3rem; }

.field-notes {
  align-self: start; box-sizing: border-box; width: min(26rem, 100% - 2 * var(--edge)); min-height: 80px;
  margin: 0.4rem var(--edge) 0; padding: 0.55rem 0.7rem; border-radius: 0.7rem; background: var(--night);
  position: relative; overflow-y: auto; scrollbar-width: thin; pointer-events: auto;
}
.field-notes h2 { margin: 0; font: 400 1.05rem/1.3 var(--serif); }
.field-notes dl { display: grid; grid-template-columns: auto 1fr; align-items: baseline; gap: 0.1rem 0.7rem; margin: 0.3rem 0; }
.field-notes dt { font-size: 0.72rem; color: inherit; }
.field-notes dd small { white-space: nowrap; }
.field-notes dd { margin: 0; font: 0.9rem/1.3 var(--serif); font-variant-numeric: lining-nums; }
.field-notes .reports { border: 0; border-radius: 0; background: none; overflow: visible; }
.field-notes table { width: 100%; min-width: 0; table-layout: auto; }
.field-notes :is(tr, th, td) { --row-background: transparent; height: auto; background: none; color: inherit; }
.field-notes :is(th, td) { padding: 0.2rem 0 0.2rem 0.35rem; border-color: rgb(255 246 236 / 16%); }
.field-notes :is(th, td):first-child { padding-left: 0; white-space: normal; }
.field-notes th {
  position: sticky; top: -0.55rem; background: var(--night);
  font: 0.68rem/1.15 var(--font-sans); white-space: normal; vertical-align: bottom;
}
.field-notes td { font: 0.82rem/1.25 var(--serif); font-variant-numeric: lining-nums tabular-nums; }

.overlay small { font: italic 0.8rem/1 var(--serif); color: inherit; }
.overlay .warned { color: var(--glow); }
.overlay mark {
  padding: 0.05rem 0.4rem; border-radius: 1rem; background: var(--glow); color: #160e1c;
  font: 600 0.68rem/1 var(--font-sans); white-space: nowrap;
}

/* The invitation shares that room with open notes, unless it fits over the roost. */
@media (orientation: landscape), (width < 20rem) {
  .overlay:has(.field-notes) .invitation {
    position: relative; inset: 0.25rem 0 auto; order: 1; grid-area: 2 / 1 / 3 / 3;
    box-sizing: border-box; max-width: calc(100% - 2rem); margin-top: auto;
  }
}

/* The highest roosting place is never more than 40% of the width from the foot of such a window. */
@media (orientation: portrait) {
  .below-captions { padding-bottom: 41vw; }
}

/* The notes go under the title, across from the report. */
@media (min-width: 41rem) and (orientation: landscape), (width > 46rem) {
  .below-captions { display: grid; grid-template: minmax(0, 1fr) auto / minmax(0, 1fr) auto; }
  .report { grid-area: 1 / 2; align-self: start; width: min(22rem, 46vw); margin-left: 0.4rem; }
  .field-notes { grid-area: 1 / 1; width: min(26rem, 100% - var(--edge)); max-height: 100%; margin-block: 0; }

  @container room (height < calc(80px + 3rem)) { .overlay:has(.field-notes) .invitation { display: none; } }
}

/* Otherwise they go under the report, and to leave them 80 pixels the invitation gives way, and then the
   report. That can take 7rem with its figures and the aim, 4.6rem with just the figures, and 3rem with
   just the aim. The invitation can take 2.4rem, or 3.3rem where it wraps. */
@media (width < 41rem), (width <= 46rem) and (orientation: portrait) {
  .overlay:has(.field-notes) {
    @media (orientation: landscape), (width < 20rem) {
      @container room (height < calc(80px + 6.7rem)) { .invitation { display: none; } }
      @container room (height < calc(80px + 9.7rem)) or ((width < 25rem) and (height < calc(80px + 11rem))) {
        &:has(.report dl) .invitation { display: none; }
      }
    }

    @container room (height < calc(80px + 7.1rem)) {
      &:has(.report dl + .aim) :is(.invitation, .report) { display: none; }
    }
    @container room (height < calc(80px + 4.8rem)) { .invitation, .report { display: none; } }
  }

  @container room (height < calc(80px + 8.5rem)) {
    .field-notes { margin-top: 0.15rem; }

    /* A row that runs to three lines wouldn't fit below headings that stay in view. */
    @container room (width < 26rem) { .field-notes th { position: static; } }
  }
}

/* With larger text than usual, a small window has no room for the title as well. */
@media (height < 16rem), (width < 20rem) and (height < 22rem) {
  .overlay:has(.field-notes) hgroup { display: none; }
}

@media (max-height: 30rem), (max-width: 23rem) {
  .overlay { --edge: 0.75rem; }
  .report dd { font-size: 0.9rem; }
}

@media (max-height: 30rem) {
  .captions { padding: 0.5rem 1rem; zoom: 0.75; }
  .invitation { font-size: 0.85rem; }
}

@media (max-width: 46rem) and (orientation: portrait) {
  .invitation { font-size: 0.85rem; }
  .captions { flex-direction: column; }
  .captions dl { margin: 0; }
  .captions dl div { text-align: left; }

  .report { align-self: start; }

  /* The report stands to the left of the close-up, unless the notes need its height. */
  .overlay:not(:has(.field-notes)) {
    .report { width: min(11rem, 51vw - var(--edge)); padding-inline: 0.55rem; }
    .report dl { flex-direction: column; }
    .report dl div { flex-direction: row; justify-content: space-between; align-items: baseline; }
    .report dd { font-size: 0.9rem; line-height: 1.15; }
  }
}

/* The toolbar's room ends at the close-up, unless the window is so tall that this is in the sky. */
.toolbar-room { position: fixed; inset: auto 32.25vmin 1rem 1rem; container-type: inline-size; }
@media (aspect-ratio < 5 / 7) { .toolbar-room { right: 1rem; } }

.toolbar {
  width: max-content; padding: 0.25rem; pointer-events: auto;
  display: flex; gap: 0.15rem; border-radius: 2rem; background: rgb(22 14 28 / 72%);
}
.toolbar button { border-radius: 2rem; color: var(--ink); }
.toolbar button:is([aria-pressed=true], [aria-expanded=true]) { background: rgb(255 196 130 / 24%); }

/* With too little room for both, a button keeps its words, and with less still its icon. The rule that
   drops the icon lies inside the one that shows the words, so that no button can lose both. */
.toolbar .words { display: none; }
@media (width > 48rem) {
  @container (width >= 36.5rem) {
    .toolbar .words { display: inline; }

    @container (width < 47rem) {
      .toolbar > button { padding-inline: 0.45rem; }
      .toolbar svg { display: none; }
    }
  }
}

.sizes [role=menu] {
  min-width: 12rem; padding: 0.25rem; border: 1px solid rgb(255 246 236 / 16%); border-radius: 1.1rem;
  background: var(--night); color: var(--ink);
}
.toolbar .sizes button {
  position: relative; padding-inline: 2rem 0.8rem;
  font: 1rem/1.3 var(--serif); font-variant-numeric: lining-nums;
}
.sizes button:focus { background: rgb(255 246 236 / 12%); }
.toolbar .sizes [aria-checked=true] { color: var(--glow); }
.sizes [aria-checked=true]::after { position: absolute; left: 0.7rem; }
@media (hover: none) { .sizes kbd { display: none; } }
