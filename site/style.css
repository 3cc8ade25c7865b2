/* This has the colors, the parts, the layouts and the notices' strip, in that order. To learn where a part sits in some
   shape of window, begin at "The layouts". src/layout.tests checks the result. */
@import "stet/look";
@palette { color: #e08a4c; gray: warm }

:root {
  --cream: #fbf6e6; --mist: #c4d3cf; --sun: #f5b82a; --night: #1c1412; --pine: #162628; --card-fill: rgb(22 38 40 / 0.9);
  --clay: #c8703f; --loam: #86683f; --gravel: #a5a39d; --water: #86c3c8;
}

/* ==== The parts ==== */

html, body { margin: 0; height: 100%; overflow: hidden; background: var(--night); }
main { color: var(--cream); user-select: none; -webkit-user-select: none; }
canvas { position: fixed; inset: 0; width: 100%; height: 100%; touch-action: none; cursor: ew-resize; }

.panel { position: fixed; top: var(--edge); padding: 12px 14px; border-radius: 12px; background: rgb(22 38 40 / 0.86); }
h1 { margin: 0; font: 600 20px/1.2 Georgia, serif; }

/* The workbench */
header.panel { left: var(--edge); width: var(--header); }
header p { margin: 2px 0 8px; color: var(--mist); font-size: var(--font-size); }
header .segmented { display: flex; margin-top: 8px; }
header .segmented button { flex: auto; padding-inline: 3px; }
.carving { display: block; width: 100%; border-radius: 6px; background: #cfc8b2; touch-action: none; cursor: crosshair; }
.carving .sheet { fill: var(--cream); }
.carving .peg { fill: #8d8570; }
.carving .neighbors { fill: #74746f; }
.carving .tooth { fill: #23252b; }
.carving .sidewall { fill: #d2ab72; }
.carving .cursor { fill: none; }
.carving:focus-visible .cursor { fill: var(--clay); }

/* The count of the grains, and the map of the run */
aside.panel { right: var(--edge); width: var(--aside); }
aside .row { --gap: 6px; flex-wrap: nowrap; margin-top: 10px; }
aside button { flex: 1; padding-inline: 0; }
.tally { display: grid; gap: 1px; margin: 0; font-variant-numeric: tabular-nums; }
.tally div { display: flex; justify-content: space-between; }
.tally dt { color: var(--mist); font-size: inherit; font-weight: 400; }
.tally dd { margin: 0; }
.tally div:last-child { margin-top: 3px; padding-top: 4px; border-top: 1px solid #ffffff40; font-weight: 600; }
.progress { margin-top: 10px; }
.progress svg { display: block; width: 100%; overflow: visible; }
.progress p { margin: 3px 0 0; font-variant-numeric: tabular-nums; }
.progress circle { fill: var(--sun); stroke: var(--night); }
.progress .clay { fill: var(--clay); }
.progress .loam { fill: var(--loam); }
.progress .gravel { fill: var(--gravel); }
.progress .water { fill: var(--water); }

/* The throttle */
.throttle {
  position: fixed; inset: auto 0 0; height: var(--bar); padding: 0 var(--edge); pointer-events: none;
  display: flex; align-items: center; justify-content: space-between; background: #120c0a;
}
.throttle p { position: relative; margin: 0; white-space: nowrap; font-variant-numeric: tabular-nums; }
.throttle strong { display: inline-block; min-width: 8.2em; padding-right: 6px; }
.effort, .speed { position: absolute; left: 0; bottom: 0; transition: width 80ms linear; }
.effort { top: 0; background: linear-gradient(90deg, #3a2015, #8a4222); border-top: 3px solid var(--sun); }
.speed { height: 3px; background: var(--water); }
.traction.gripping { color: #b6e3c2; }
.traction.spinning { color: var(--sun); }

/* The trial's controls */
.trials {
  position: fixed; left: var(--edge); bottom: var(--trials-bottom); display: flex; gap: var(--trials-gap);
  padding: var(--trials-padding); border-radius: 10px; background: var(--card-fill);
}
.trials > * { width: auto; height: var(--trials-row); min-height: 0; padding-block: 0; }
.trials button { padding-inline: 9px; font-size: 13px; }

/* Dab. Without touch-action, a second finger on it could start a zoom. */
.dab {
  position: fixed; left: var(--dab-left); bottom: var(--dab-bottom); flex-direction: column; gap: 1px;
  width: var(--dab-width); height: 48px; padding: 0; font-size: 13px; line-height: 1.2; touch-action: none;
}
.dab[aria-disabled="true"] { opacity: 1; background: var(--card-fill); color: #8a9996; }

/* The rack */
.rack {
  position: fixed; right: var(--edge); bottom: var(--shelf); max-width: var(--rack-room); margin: 0;
  padding: var(--remarks-height) 0 0; display: flex; flex-direction: row-reverse; gap: 8px;
  overflow-x: auto; scrollbar-width: thin; list-style: none; pointer-events: none;
}
.rack li {
  position: relative; flex: none; width: var(--record-width); height: var(--record-height); margin: 0;
  border-radius: 10px; background: var(--card-fill);
}
.rack li > * { position: absolute; right: 10px; line-height: 1.2; }
.rack .fender { left: 6px; top: 5px; width: 112px; }
.fender path { fill: none; stroke: var(--cream); stroke-linecap: round; }
.rack .tread { top: 12px; width: 42px; fill: var(--mist); }
.rack strong { bottom: 22px; }
.rack small { bottom: 7px; color: var(--mist); font-size: 12px; }
.rack .remarks {
  top: calc(-1 * var(--remarks-height)); left: 0; display: flex; flex-wrap: wrap; justify-content: end; gap: 2px 4px;
  font-size: 11px; white-space: nowrap;
}
.rack .remarks span { padding: 2px 6px; border-radius: 9px; background: var(--mist); color: var(--pine); }
.rack .remarks .mixed { background: var(--sun); }
.rack .remarks .dabs { background: var(--water); }
/* A third remark takes a second line, so the tooth moves down. */
.rack li:has(.remarks span:nth-child(3)) .tread { top: 25px; }

/* A press goes through the rack to the throttle, unless the rack may need it for scrolling. A query can't do sums, so
   here they are. n records and their gaps take 176n - 8 pixels, and a roomy window gives the rack 58% less its edge
   of 14. So they fit from a width of (176n + 6) / 0.58, which for 4 to 8 records is 1224, 1528, 1831, 2134 and 2438.
   Each is rounded up a little. Where four wouldn't fit, the rack takes the press however few it has. */
@media (width <= 1230px), (height <= 520px) { .rack { pointer-events: auto; } }
@media (width <= 1530px) { .rack:has(li:nth-child(5)) { pointer-events: auto; } }
@media (width <= 1835px) { .rack:has(li:nth-child(6)) { pointer-events: auto; } }
@media (width <= 2140px) { .rack:has(li:nth-child(7)) { pointer-events: auto; } }
@media (width <= 2440px) { .rack:has(li:nth-child(8)) { pointer-events: auto; } }

/* The board and the report. They lie over everything, so they go by the window's size and not by its layout. */
dialog.results {
  top: var(--notice-room); width: var(--results-width); max-width: calc(100% - 2 * var(--edge));
  max-height: calc(100% - 2 * var(--edge) - var(--notice-room) - 2 * var(--toast-room, 0px)); overflow-y: auto;
}
.results .heading { display: flex; align-items: center; gap: 8px; }
.results :is(h2, p, figure) { margin: 0; }
.results h2 { flex: 1; }
.results .tread { width: 63px; fill: var(--mist); }
.results td { font-variant-numeric: tabular-nums; }
.results select { width: auto; }
.board .row-link { display: flex; align-items: center; justify-content: space-between; width: 100%; }
.entrant { display: flex; align-items: center; gap: 10px; }
.summary { display: flex; align-items: center; justify-content: space-between; gap: 12px; }
.summary .verdict { display: grid; gap: 2px; }
.summary strong { font-size: 1.25em; }
.summary figure { flex: none; text-align: center; }
.summary .fender { width: 120px; margin: auto; display: block; }
.summary :is(.place, figcaption) { color: var(--mist); font-size: inherit; margin: 0; }
.soil { padding-left: 6px; border-left: 5px solid; }
.soil.clay { border-color: var(--clay); }
.soil.loam { border-color: var(--loam); }
.soil.gravel { border-color: var(--gravel); }
.results .lost { color: #ff8f7d; }
.results .gained { color: #8fdca6; }
.results .spinning { color: var(--sun); }
.results .packed { color: var(--clay); }
.meter { height: 6px; margin-top: 2px; border-radius: 3px; background: #ffffff1a; overflow: hidden; }
.meter div { height: 100%; background: currentColor; }

@media (width <= 620px) {
  dialog.results { padding: 12px; }
  .results :is(th, td, .summary) { font-size: 13px; }
  .results :is(th, td) { padding-inline: 4px; }
  .stretches :is(th, td:first-child, td:nth-child(5)) { white-space: normal; }
}
@media (height <= 520px) {
  dialog.results { padding: 8px 12px; }
  .results :is(th, td, .summary) { font-size: 13px; }
}

/* The notices: #notices is about storage, a toast is about a bog, and the alert, which takes the bike's place, is about
   WebGPU. The one about storage comes first in the strip, and the newest bog's leaves it room. */
#notices, .toasts, .alert { width: auto; max-width: var(--strip-width); margin: 0 auto; font-size: var(--notice-font-size); line-height: 1.15; }
#notices { inset: var(--strip); padding: 0 8px; }
#notices p { flex-wrap: wrap; align-content: center; gap: 0 8px; min-height: var(--notice-height); margin: 0; }
#notices button { height: auto; font-size: inherit; }
.toasts { --toasts-inset: var(--strip); margin-block: var(--notice-room); }
.toast { display: var(--toast-display, flex); gap: 0; margin: 0; padding: 4px 2px 4px 8px; }
.toast:has(~ .toast) { display: none; }
.alert { position: fixed; inset: 55% var(--alert-right) auto var(--alert-left); padding: 8px; pointer-events: none; }

/* ==== The layouts ====

   A window has one of three. Upright and Short each begin from Roomy, and take nothing from each other.

     Roomy     Any window that's neither of the others.
     Upright   Up to 620 wide, and over 620 high. Inside it are the phone and the tall phone.
     Short     Up to 520 high, or up to 779 by 620. Inside it are the phone on its side, and three steps lower.

   The workbench is at the top left, and the count at the top right. The rest is stacked on the throttle's bar:

     Dab
     the trial's controls      the rack
     ------------ the shelf -----------
     the throttle's bar

   A part is placed by one rule above, from these variables. A top or a bottom is measured up from the window's bottom. */
:root {
  /* These are the same in every layout. */
  --part-gap: 6px; --record-width: 168px; --record-height: 80px; --remarks-height: 14px; --trials-row: 28px;
  --dab-width: 44px; --results-width: 600px; --widest-header: 296px; --widest-short-header: 210px;

  /* These follow from a layout's sizes. */
  --header-room: calc(100vw - 2 * var(--edge) - var(--part-gap) - var(--aside));
  --shelf: calc(var(--bar) + var(--shelf-gap));
  --rack-top: calc(var(--shelf) + var(--record-height) + var(--remarks-height));
  --trials-rows-height: calc(var(--trials-rows) * var(--trials-row) + (var(--trials-rows) - 1) * var(--trials-gap));
  --trials-top: calc(var(--trials-bottom) + var(--trials-rows-height) + 2 * var(--trials-padding));
  --beside-trials: calc(var(--edge) + var(--trials-width) + var(--trials-padding));
}

/* Roomy. The trial's controls are as wide as their one row, for which the rack leaves room even with Skip. The rack also
   keeps to the right 58% of the window, ahead of the rear wheel. */
:root {
  --font-size: 14px; --edge: 14px; --header: var(--widest-header); --aside: 226px; --bar: 36px; --shelf-gap: 8px;
  --trials-rows: 1; --trials-gap: 6px; --trials-padding: 6px; --trials-bottom: var(--shelf); --one-row-room: 340px;
  --dab-left: var(--edge); --dab-bottom: calc(var(--trials-top) + var(--trials-padding));
  --rack-room: min(58% - var(--edge), 100% - var(--one-row-room));
  --above-rack: calc(var(--rack-top) + 18px); --alert-left: var(--strip-left); --alert-right: var(--strip-right);
}

/* Upright. The panels share the width, and the throttle's words take two lines. */
@media (width <= 620px) and (height > 620px) {
  :root {
    --font-size: 13px; --edge: 8px; --header: min(var(--header-room), var(--widest-header)); --aside: 160px; --bar: 52px;
    --rack-room: calc(100% - var(--one-row-room));
  }
  .panel { padding: 8px; font-size: var(--font-size); }
  h1 { font-size: 16px; }
  header p { font-size: 12px; }
  header .segmented { flex-wrap: wrap; }
  header .segmented button { flex-basis: 30%; font-size: 11px; }
  aside .row { flex-wrap: wrap; }
  aside button { flex-basis: 100%; }
  .throttle { flex-direction: column; align-items: start; justify-content: center; }
  .hint { font-size: min(1em, 3.4vw); }

  /* On a phone the trial's controls take two rows, and leave room for one record beside them. */
  @media (width <= 520px) {
    :root {
      --trials-rows: 2; --trials-width: 132px; --trials-gap: 3px; --trials-padding: 4px;
      --rack-room: calc(100% - var(--beside-trials) - var(--edge));
    }
    .trials { flex-wrap: wrap; width: var(--trials-width); }
    .trials select { width: 100%; }
    .trials button { flex: auto; min-width: 0; padding-inline: 0; }
  }

  /* A tall phone has room for them in one row above the rack, and both take the whole width. */
  @media (width <= 450px) and (height >= 780px) {
    :root {
      --trials-rows: 1; --trials-width: calc(100% - 2 * var(--edge)); --trials-bottom: calc(var(--rack-top) + 12px);
      --rack-room: var(--trials-width); --above-rack: calc(var(--trials-top) + 8px);
    }
    .trials { flex-wrap: nowrap; }
    .trials select { width: auto; }
  }
}

/* Short. The panels shrink, to stay clear of the rear wheel and of what's along the bottom. The trial's controls take two
   rows, and the rack shows one record. */
@media (height <= 520px), (width <= 779px) and (height <= 620px) {
  :root {
    --font-size: 12px; --edge: 8px; --header: min(var(--header-room), var(--widest-short-header)); --aside: 150px;
    --bar: 35px; --shelf-gap: 4px;
    --trials-rows: 2; --trials-width: 132px; --trials-gap: 3px; --trials-padding: 4px;
    --widest-rack: 200px; --rack-room: clamp(var(--record-width), 48vw, var(--widest-rack));
    --above-rack: calc(var(--rack-top) + 14px);
  }
  .panel, .throttle { font-size: var(--font-size); line-height: 14px; }
  .panel { padding: 6px; }
  h1 { margin-bottom: 3px; font-size: 13px; }
  header p { margin: 0 0 4px; }
  header .segmented { flex-wrap: wrap; margin-top: 4px; }
  header .segmented button { flex-basis: 30%; font-size: 11px; }
  .tally { gap: 0; }
  .tally div:last-child { margin-top: 1px; padding-top: 2px; }
  .progress { margin-top: 0; }
  aside .row { margin-top: 4px; }
  aside button { flex-basis: 0; font-size: inherit; }
  aside .glyph { display: none; }
  .trials { flex-wrap: wrap; width: var(--trials-width); }
  .trials select { width: 100%; }
  .trials button { flex: auto; min-width: 0; padding-inline: 0; }

  /* The throttle's words take two lines on an upright phone. */
  @media (width < 568px) {
    .throttle { flex-direction: column; align-items: start; justify-content: center; }
    .hint { font-size: min(1em, 3.4vw); }
  }

  /* On a phone on its side they fit on one. */
  @media (width >= 568px) {
    :root {
      --header: min(33vw, 58vh, var(--widest-short-header)); --bar: 24px;
      --alert-right: calc(var(--edge) + var(--widest-rack) + var(--part-gap));
    }
  }

  /* As the window gets lower, the slogan and the map go. Then the workbench comes down to the trial's controls, so Dab
     goes beside them. Then the panels' buttons shrink. */
  @media (height <= 520px) { header p, .progress svg { display: none; } }
  @media (height <= 360px) { :root { --dab-left: var(--beside-trials); --dab-bottom: var(--shelf); } }
  @media (height <= 319px) { .panel button { --control-height: 26px; } }
}

/* ==== The notices' strip ====

   Notices are drawn above everything, so they keep to a strip that has no controls. It's in one of three places. */

/* It's at the top, between the panels. */
:root {
  --strip-left: calc(var(--edge) + var(--header) + var(--part-gap));
  --strip-right: calc(var(--edge) + var(--aside) + var(--part-gap));
  --strip: var(--edge) var(--strip-right) auto var(--strip-left); --strip-width: 336px;
  --notice-height: 60px; --notice-room: 0px; --notice-font-size: var(--font-size);
}
:root:has(#notices p) { --notice-room: calc(var(--notice-height) + 4px); }

/* Where there's no room between them, it stands on the rack, ahead of the rear wheel. The alert then goes beside Dab. */
@media (width <= 567px), (width <= 779px) and (height >= 621px) {
  :root {
    --strip-left: max(52vw, var(--edge) + min(var(--header), var(--widest-short-header)) + var(--part-gap));
    --strip: auto var(--edge) var(--above-rack) var(--strip-left);
    --notice-height: 68px; --notice-font-size: min(12px, 3.5vw);
    --alert-left: calc(var(--edge) + var(--dab-width) + var(--part-gap)); --alert-right: 50vw;
  }
}

/* Over a board or report it runs along the top. They make way for the notice about storage, which stays until it's
   dismissed. Making way for a bog's would move them under a finger, so a tall window keeps room for that, and a short
   one leaves it out. */
:root:has(dialog) { --strip: var(--edge) var(--edge) auto; --strip-width: var(--results-width); --notice-height: 42px; }
@media (height >= 700px) { :root { --toast-room: 48px; } }
@media (height <= 699px) { :root:has(dialog) { --toast-display: none; } }
