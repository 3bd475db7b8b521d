/* The kinds of window come first. Then each part of the page has all of its rules in one place. */
@import "stet/look";

/* Tailwind is here only for @custom-variant, which names a condition for @variant to use. It would also
   style any class that has one of its names, and `sr-only` is the look's. */
@import "tailwindcss/utilities";
@source not inline("sr-only");

@palette { color: #f2a35e }


/* Kinds of window. These are in rems, so larger text makes a window count as smaller. */

/* A square window is upright too. */
@custom-variant upright (@media (orientation: portrait));
@custom-variant upright-phone (@media ((width <= 46rem) and (orientation: portrait)));
@custom-variant short (@media (height <= 30rem));
@custom-variant short-or-narrow (@media ((height <= 30rem) or (width <= 23rem)));
@custom-variant wide (@media (width > 48rem));

/* A window of 320 by 260 or more is this small only with larger text than usual. */
@custom-variant tiny (@media ((height < 16rem) or ((width < 20rem) and (height < 22rem))));

/* The notes lie across from the report. In any other window they lie under it. */
@custom-variant two-columns (@media ((width > 46rem) or ((width >= 41rem) and (orientation: landscape))));

/* The strip that's kept clear for the roost is deep enough for the invitation and the toolbar. */
@custom-variant deep-roost (@media ((width >= 20rem) and (orientation: portrait)));

/* The close-up is in the sky, and not in the corner. This is over 1.4 widths tall, which is `tall_shape` in
   close_up_place.stet. It's in whole numbers, since a browser rounds 1 / 1.4. */
@custom-variant tall (@media (aspect-ratio < 10 / 14));

@custom-variant notes-open (.overlay:has(.field-notes) &);
@custom-variant notes-closed (.overlay:not(:has(.field-notes)) &);


/* Making way for open notes. They keep 80 pixels of the room below the captions, so the invitation gives
   way, and then the report. Each height here is those 80 pixels, the other parts, the gaps between them,
   and a little to spare. In a window that's at least 20rem wide, these take at most, in rems:

     the report      2.98 with just the aim, 4.54 with just its figures, and 6.92 with both
     the invitation  2.37, or 3.28 where it wraps
     the gaps        0.15 above the notes, and 0.25 above the invitation */

@custom-variant no-room-for-report {
  @variant not-two-columns {
    /* 4.54 + 0.15, and 0.11 to spare */
    @container room (height < calc(80px + 4.8rem)) { @slot; }

    /* 6.92 + 0.15, and 0.03 to spare */
    @container room (height < calc(80px + 7.1rem)) { .overlay:has(.report dl + .aim) & { @slot; } }
  }
}

@custom-variant no-room-for-invitation {
  @variant no-room-for-report { @slot; }

  @variant two-columns {
    /* 2.37 + 0.25, and 0.38 to spare */
    @container room (height < calc(80px + 3rem)) { @slot; }
  }

  @variant not-two-columns {
    @variant not-deep-roost {
      /* 2.98 + 3.28 + 0.4, and 0.04 to spare */
      @container room (height < calc(80px + 6.7rem)) { @slot; }

      .overlay:has(.report dl) & {
        /* 6.92 + 2.37 + 0.4, and 0.01 to spare */
        @container room (height < calc(80px + 9.7rem)) { @slot; }

        /* 6.92 + 3.28 + 0.4, and 0.4 to spare, at widths where the invitation may wrap */
        @container room (height < calc(80px + 11rem)) and (width < 25rem) { @slot; }
      }
    }
  }
}

/* Under the tallest report, the notes would have little more than their 80 pixels. */
@custom-variant little-room-for-notes {
  @variant not-two-columns {
    /* 6.92 + 0.15, and 1.43 to spare */
    @container room (height < calc(80px + 8.5rem)) { @slot; }
  }
}


/* The page */

html, body { margin: 0; height: 100%; overflow: hidden; background: #1b1730; }

main {
  --ink: #fff6ec; --faint-ink: rgb(255 246 236 / 16%); --glow: #ffc98f;
  --panel: rgb(22 14 28 / 72%); --night: #281c2e;
  --serif: "Iowan Old Style", Palatino, Georgia, serif;
  color: var(--ink); user-select: none;
}

canvas { position: fixed; inset: 0; width: 100%; height: 100%; touch-action: none; cursor: crosshair; outline: none; }

.notice { position: fixed; inset: 40% 1rem auto; text-align: center; }

.overlay {
  --edge: 1.5rem; --above-toolbar: 4.5rem;
  position: fixed; inset: 0; pointer-events: none; display: flex; flex-direction: column;

  @variant short-or-narrow { --edge: 0.75rem; }
}
.overlay small { font: italic 0.8rem/1 var(--serif); color: inherit; }
.overlay .warned { color: var(--glow); }
.overlay mark {
  padding: 0.05rem 0.4rem; border-radius: 1rem; background: var(--glow); color: #160e1c;
  font: 600 0.68rem/1 var(--font-sans); white-space: nowrap;
}


/* The captions */

.captions {
  padding: 1.1rem 1.5rem 0.6rem;
  display: flex; flex-wrap: wrap; justify-content: space-between; align-items: start; gap: 0.6rem 2rem;
  text-shadow: 0 1px 10px rgb(20 20 60 / 50%);

  h1 { margin: 0; font: 400 1.4rem/1.3 var(--serif); letter-spacing: 0.01em; }
  .story { margin: 0; font: italic 0.95rem/1.5 var(--serif); color: inherit; }
  dl { display: flex; gap: 0.75rem; max-width: 100%; margin: 0 0 0 auto; }
  dl div { display: flex; flex-direction: column-reverse; width: 5.4rem; text-align: right; }
  dt { font-size: 0.68rem; letter-spacing: 0.12em; text-transform: uppercase; color: inherit; }
  dd { margin: 0; font: 1.2rem/1.5 var(--serif); font-variant-numeric: lining-nums tabular-nums; }

  @variant short { padding: 0.5rem 1rem; zoom: 0.75; }

  @variant upright-phone {
    flex-direction: column;

    dl { margin: 0; }
    dl div { text-align: left; }
  }

  @variant notes-open {
    @variant tiny { hgroup { display: none; } }
  }
}


/* The room below the captions, which the report and the notes share */

.below-captions {
  container: room / size; flex: 1; padding-bottom: var(--above-toolbar); display: flex; flex-direction: column;

  /* The highest roosting place is never more than 40% of the width from the foot of such a window. */
  @variant upright { padding-bottom: 41vw; }
  @variant two-columns { display: grid; grid-template: minmax(0, 1fr) auto / minmax(0, 1fr) auto; }
}


/* The invitation */

.invitation {
  position: fixed; inset: auto 1rem var(--above-toolbar); width: fit-content; margin: 0 auto;
  padding: 0.45rem 1.2rem; border-radius: 2rem; background: var(--panel); pointer-events: none;
  font: italic 1.05rem/1.4 var(--serif); text-align: center;

  @variant short { font-size: 0.85rem; }
  @variant upright-phone { font-size: 0.85rem; }

  /* With less room than it takes when it wraps, it could cover the counts. */
  @container room (height < 3.3rem) { display: none; }

  @variant notes-open {
    /* It can't lie over the roost, so it takes the foot of the room. */
    @variant not-deep-roost {
      position: relative; inset: 0.25rem 0 auto; order: 1; grid-area: 2 / 1 / 3 / 3;
      box-sizing: border-box; max-width: calc(100% - 2rem); margin-top: auto;
    }

    @variant no-room-for-invitation { display: none; }
  }
}


/* The latest report */

.report {
  align-self: end; box-sizing: border-box; width: min(22rem, 100vw - 2 * var(--edge));
  margin: 0 var(--edge); padding: 0.45rem 0.7rem; border-radius: 0.7rem; background: var(--panel);

  h2 { margin: 0; font: 400 0.95rem/1.3 var(--serif); }
  dl { display: flex; justify-content: space-between; margin: 0.1rem 0 0; }
  dl div { display: flex; flex-direction: column-reverse; }
  dt { font-size: 0.72rem; line-height: 1.3; color: inherit; white-space: nowrap; }
  dd { margin: 0; font: 1.05rem/1.3 var(--serif); font-variant-numeric: lining-nums tabular-nums; }
  .aim { margin: 0; font: italic 0.8rem/1.3 var(--serif); }
  dl + .aim { margin-top: 0.3rem; }

  @variant two-columns { grid-area: 1 / 2; align-self: start; width: min(22rem, 46vw); margin-left: 0.4rem; }
  @variant short-or-narrow { dd { font-size: 0.9rem; } }

  @variant upright-phone {
    align-self: start;

    /* It stands to the left of the close-up, unless the notes need its height. */
    @variant notes-closed {
      width: min(11rem, 51vw - var(--edge)); padding-inline: 0.55rem;

      dl { flex-direction: column; }
      dl div { flex-direction: row; justify-content: space-between; align-items: baseline; }
      dd { font-size: 0.9rem; line-height: 1.15; }
    }
  }

  @variant notes-open {
    @variant no-room-for-report { display: none; }
  }
}


/* The field notes */

.field-notes {
  align-self: start; box-sizing: border-box; width: min(26rem, 100% - 2 * var(--edge)); min-height: 80px;
  margin: 0.4rem var(--edge) 0; padding: 0.55rem 0.7rem; border-radius: 0.7rem; background: var(--night);
  position: relative; overflow-y: auto; scrollbar-width: thin; pointer-events: auto;

  h2 { margin: 0; font: 400 1.05rem/1.3 var(--serif); }
  dl { display: grid; grid-template-columns: auto 1fr; align-items: baseline; gap: 0.1rem 0.7rem; margin: 0.3rem 0; }
  dt { font-size: 0.72rem; color: inherit; }
  dd { margin: 0; font: 0.9rem/1.3 var(--serif); font-variant-numeric: lining-nums; }
  dd small { white-space: nowrap; }

  .reports { border: 0; border-radius: 0; background: none; overflow: visible; }
  table { width: 100%; min-width: 0; table-layout: auto; }
  tr, th, td { --row-background: transparent; height: auto; background: none; color: inherit; }
  th, td { padding: 0.2rem 0 0.2rem 0.35rem; border-color: var(--faint-ink); }
  :is(th, td):first-child { padding-left: 0; white-space: normal; }
  th {
    position: sticky; top: -0.55rem; background: var(--night);
    font: 0.68rem/1.15 var(--font-sans); white-space: normal; vertical-align: bottom;
  }
  td { font: 0.82rem/1.25 var(--serif); font-variant-numeric: lining-nums tabular-nums; }

  @variant two-columns { grid-area: 1 / 1; width: min(26rem, 100% - var(--edge)); max-height: 100%; margin-block: 0; }

  @variant little-room-for-notes {
    margin-top: 0.15rem;

    /* A row that runs to three lines wouldn't fit below headings that stay in view. */
    @container room (width < 26rem) { th { position: static; } }
  }
}


/* The toolbar */

/* Its room ends at the close-up, by `corner_share` and `corner_inset` in close_up_place.stet. */
.toolbar-room {
  --close-up-radius: 15vmin;
  position: fixed; inset: auto calc(var(--close-up-radius) * (1 + 1.15)) 1rem 1rem; container-type: inline-size;

  @variant tall { right: 1rem; }
}

.toolbar {
  width: max-content; padding: 0.25rem; pointer-events: auto;
  display: flex; gap: 0.15rem; border-radius: 2rem; background: var(--panel);

  button { border-radius: 2rem; color: var(--ink); }
  button:is([aria-pressed=true], [aria-expanded=true]) { background: rgb(255 196 130 / 24%); }

  /* With too little room for both, a button keeps its words, and with less still its icon. The rule that
     drops the icon lies inside the one that shows the words, so that no button can lose both. */
  .words { display: none; }

  @variant wide {
    @container (width >= 36.5rem) {
      .words { display: inline; }

      @container (width < 47rem) {
        > button { padding-inline: 0.45rem; }
        svg { display: none; }
      }
    }
  }
}


/* The list of sizes */

.toolbar .sizes {
  [role=menu] {
    min-width: 12rem; padding: 0.25rem; border: 1px solid var(--faint-ink); border-radius: 1.1rem;
    background: var(--night); color: var(--ink);
  }

  button {
    position: relative; padding-inline: 2rem 0.8rem;
    font: 1rem/1.3 var(--serif); font-variant-numeric: lining-nums;
  }
  button:focus { background: rgb(255 246 236 / 12%); }
  [aria-checked=true] { color: var(--glow); }
  [aria-checked=true]::after { position: absolute; left: 0.7rem; }

  @media (hover: none) { kbd { display: none; } }
}
