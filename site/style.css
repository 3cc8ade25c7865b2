@import "stet/look";
@palette { color: #e08a4c; gray: warm }

:root { --font-size: 14px; --cream: #fbf6e6; --clay: #c8703f; --sun: #f5b82a; --edge: 14px; --beside-rack: 340px; --header: 296px; --aside: 226px; }
html, body { margin: 0; height: 100%; overflow: hidden; background: #1c1412; }
main { color: var(--cream); user-select: none; -webkit-user-select: none; }
canvas { position: fixed; inset: 0; width: 100%; height: 100%; touch-action: none; cursor: ew-resize; }

.panel { position: fixed; top: var(--edge); padding: 12px 14px; border-radius: 12px; background: rgb(22 38 40 / 0.86); }
h1 { margin: 0; font: 600 20px/1.2 Georgia, serif; }

/* The count of the grains */
aside.panel { right: var(--edge); width: var(--aside); }
aside .row { --gap: 6px; flex-wrap: nowrap; margin-top: 10px; }
aside button { flex: 1; padding-inline: 0; }
.tally { display: grid; gap: 1px; margin: 0; font-variant-numeric: tabular-nums; }
.tally div { display: flex; justify-content: space-between; }
.tally dt { color: #c4d3cf; font-size: inherit; font-weight: 400; }
.tally dd { margin: 0; }
.tally div:last-child { margin-top: 3px; padding-top: 4px; border-top: 1px solid #ffffff40; font-weight: 600; }

/* The throttle */
.throttle {
  position: fixed; inset: auto 0 0; height: 36px; padding: 0 var(--edge); pointer-events: none;
  display: flex; align-items: center; justify-content: space-between; background: #120c0a;
}
.throttle p { position: relative; margin: 0; white-space: nowrap; font-variant-numeric: tabular-nums; }
.throttle strong { display: inline-block; min-width: 8.2em; padding-right: 6px; }
.effort, .speed { position: absolute; left: 0; bottom: 0; transition: width 80ms linear; }
.effort { top: 0; background: linear-gradient(90deg, #3a2015, #8a4222); border-top: 3px solid var(--sun); }
.speed { height: 3px; background: #86c3c8; }
.traction.gripping { color: #b6e3c2; }
.traction.spinning { color: var(--sun); }

/* The workbench */
header.panel { left: var(--edge); width: var(--header); }
header p { margin: 2px 0 8px; color: #c4d3cf; font-size: var(--font-size); }
header .segmented { display: flex; margin-top: 8px; }
header .segmented button { flex: auto; padding-inline: 3px; }
.carving { display: block; width: 100%; border-radius: 6px; background: #cfc8b2; touch-action: none; cursor: crosshair; }
.carving .sheet { fill: var(--cream); }
.carving .peg { fill: #8d8570; }
.carving .neighbors { fill: #74746f; }
.carving .tooth { fill: #23252b; }
.carving .sidewall { fill: #d2ab72; }
.carving .cursor { fill: none; }
.carving:focus-visible .cursor { fill: var(--clay); }

/* The logbook */
.rack {
  position: fixed; right: var(--edge); bottom: 44px; max-width: min(58% - var(--edge), 100% - var(--beside-rack)); margin: 0; padding: 14px 0 0;
  display: flex; flex-direction: row-reverse; gap: 8px; overflow-x: auto; scrollbar-width: thin; list-style: none;
  pointer-events: none;
}
.rack li { position: relative; flex: none; width: 168px; height: 80px; margin: 0; border-radius: 10px; background: rgb(22 38 40 / 0.9); }
.rack li > * { position: absolute; right: 10px; line-height: 1.2; }
.rack .fender { left: 6px; top: 5px; width: 112px; }
.fender path { fill: none; stroke: var(--cream); stroke-linecap: round; }
.rack .tread { top: 12px; width: 42px; fill: #c4d3cf; }
.rack strong { bottom: 22px; }
.rack small { bottom: 7px; color: #c4d3cf; font-size: 12px; }
.rack .remarks { top: -14px; left: 0; display: flex; flex-wrap: wrap; justify-content: end; gap: 2px 4px; font-size: 11px; white-space: nowrap; }
.rack .remarks span { padding: 2px 6px; border-radius: 9px; background: #c4d3cf; color: #162628; }
.rack .remarks .mixed { background: var(--sun); }
.rack .remarks .dabs { background: #86c3c8; }
/* A third remark takes a second line, so the tooth moves down. */
.rack li:has(.remarks span:nth-child(3)) .tread { top: 25px; }
.progress { margin-top: 10px; }
.progress svg { display: block; width: 100%; overflow: visible; }
.progress p { margin: 3px 0 0; font-variant-numeric: tabular-nums; }
.progress circle { fill: var(--sun); stroke: #1c1412; }
.progress .clay { fill: var(--clay); }
.progress .loam { fill: #86683f; }
.progress .gravel { fill: #a5a39d; }
.progress .water { fill: #86c3c8; }

/* The controls for a trial lie over the earth, below the bike. */
.trials {
  position: fixed; left: var(--edge); bottom: 44px; display: flex; gap: 6px; padding: 6px;
  border-radius: 10px; background: rgb(22 38 40 / 0.9);
}
.trials > * { width: auto; height: 28px; min-height: 0; padding-block: 0; }
.trials button { padding-inline: 9px; font-size: 13px; }

/* Dab is above them. Without touch-action, a second finger on it could start a zoom. */
.dab {
  position: fixed; left: var(--edge); bottom: 90px; flex-direction: column; gap: 1px; width: 44px; height: 48px; padding: 0;
  font-size: 13px; line-height: 1.2; touch-action: none;
}
.dab[aria-disabled="true"] { opacity: 1; background: rgb(22 38 40 / 0.9); color: #8a9996; }

/* The board and the report */
dialog.results {
  top: var(--notice-room); width: 600px; max-width: calc(100% - 2 * var(--edge));
  max-height: calc(100% - 2 * var(--edge) - var(--notice-room) - 2 * var(--toast-room, 0px)); overflow-y: auto;
}
.results .heading { display: flex; align-items: center; gap: 8px; }
.results :is(h2, p, figure) { margin: 0; }
.results h2 { flex: 1; }
.results .tread { width: 63px; fill: #c4d3cf; }
.results td { font-variant-numeric: tabular-nums; }
.results select { width: auto; }
.board .row-link { display: flex; align-items: center; justify-content: space-between; width: 100%; }
.entrant { display: flex; align-items: center; gap: 10px; }
.summary { display: flex; align-items: center; justify-content: space-between; gap: 12px; }
.summary .verdict { display: grid; gap: 2px; }
.summary strong { font-size: 1.25em; }
.summary figure { flex: none; text-align: center; }
.summary .fender { width: 120px; margin: auto; display: block; }
.summary :is(.place, figcaption) { color: #c4d3cf; font-size: inherit; margin: 0; }
.soil { padding-left: 6px; border-left: 5px solid; }
.soil.clay { border-color: var(--clay); }
.soil.loam { border-color: #86683f; }
.soil.gravel { border-color: #a5a39d; }
.results .lost { color: #ff8f7d; }
.results .gained { color: #8fdca6; }
.results .spinning { color: var(--sun); }
.results .packed { color: var(--clay); }
.meter { height: 6px; margin-top: 2px; border-radius: 3px; background: #ffffff1a; overflow: hidden; }
.meter div { height: 100%; background: currentColor; }

/* Notices are drawn above everything, so they keep to a strip that has no controls. Here it's at the top, between
   the panels. The one about storage comes first, and the newest bog's leaves it room. */
:root {
  --strip-left: calc(var(--edge) + var(--header) + 6px); --strip-right: calc(var(--edge) + var(--aside) + 6px);
  --strip: var(--edge) var(--strip-right) auto var(--strip-left); --strip-width: 336px;
  --notice-height: 60px; --notice-room: 0px; --above-rack: 156px;
}
:root:has(#notices p) { --notice-room: calc(var(--notice-height) + 4px); }
#notices, .toasts, .alert { width: auto; max-width: var(--strip-width); margin: 0 auto; font-size: var(--font-size); line-height: 1.15; }
#notices { inset: var(--strip); padding: 0 8px; }
#notices p { flex-wrap: wrap; align-content: center; gap: 0 8px; min-height: var(--notice-height); margin: 0; }
#notices button { height: auto; font-size: inherit; }
.toasts { --toasts-inset: var(--strip); margin-block: var(--notice-room); }
.toast { display: var(--toast-display, flex); gap: 0; margin: 0; padding: 4px 2px 4px 8px; }
.toast:has(~ .toast) { display: none; }
.alert { position: fixed; inset: 55% var(--strip-right) auto var(--strip-left); padding: 8px; pointer-events: none; }

/* A press goes through the rack to the throttle, unless the rack needs it for scrolling. */
@media (max-width: 1230px), (max-height: 520px) {
  .rack { pointer-events: auto; }
}
@media (max-width: 1530px) { .rack:has(li:nth-child(5)) { pointer-events: auto; } }
@media (max-width: 1835px) { .rack:has(li:nth-child(6)) { pointer-events: auto; } }
@media (max-width: 2140px) { .rack:has(li:nth-child(7)) { pointer-events: auto; } }
@media (max-width: 2440px) { .rack:has(li:nth-child(8)) { pointer-events: auto; } }

@media (max-width: 620px) {
  :root { --font-size: 13px; --edge: 8px; --header: min(100vw - 182px, 296px); --aside: 160px; --above-rack: 172px; }
  .panel { padding: 8px; font-size: var(--font-size); }
  header p { font-size: 12px; }
  header .segmented { flex-wrap: wrap; }
  header .segmented button { flex-basis: 30%; font-size: 11px; }
  h1 { font-size: 16px; }
  aside .row { flex-wrap: wrap; }
  aside button { flex-basis: 100%; }
  .rack { max-width: calc(100% - var(--beside-rack)); bottom: 60px; }
  .trials { bottom: 60px; }
  .dab { bottom: 106px; }
  dialog.results { padding: 12px; }
  .summary { font-size: 13px; }
  .results :is(th, td) { padding-inline: 4px; font-size: 13px; }
  .stretches :is(th, td:first-child, td:nth-child(5)) { white-space: normal; }
  .throttle { height: 52px; flex-direction: column; align-items: start; justify-content: center; }
  .hint { font-size: min(1em, 3.4vw); }
}

/* On a phone the trial's controls take two rows, and leave room for one record beside them. */
@media (max-width: 520px), (max-height: 520px), (max-width: 779px) and (max-height: 620px) {
  :root { --beside-rack: 152px; }
  .trials { flex-wrap: wrap; gap: 3px; width: 132px; padding: 4px; }
  .trials select { width: 100%; }
  .trials button { flex: auto; min-width: 0; padding-inline: 0; }
}
@media (max-width: 520px) { .dab { bottom: 131px; } }

/* A tall one has room for them above the rack. */
@media (max-width: 450px) and (min-height: 780px) {
  :root { --beside-rack: 16px; --above-rack: 210px; }
  .trials { bottom: 166px; flex-wrap: nowrap; width: calc(100% - 2 * var(--edge)); }
  .trials select { width: auto; }
  .dab { bottom: 206px; }
}

/* In a short window the panels shrink, to stay clear of the rear wheel and of what's along the bottom. */
@media (max-height: 520px), (max-width: 779px) and (max-height: 620px) {
  :root {
    --font-size: 12px; --edge: 8px; --header: min(100vw - 172px, 210px); --aside: 150px;
    --bar: 35px; --above-rack: 147px;
  }
  .panel, .throttle { font-size: var(--font-size); line-height: 14px; }
  .panel { padding: 6px; }
  header p { margin: 0 0 4px; }
  aside .glyph { display: none; }
  h1 { margin-bottom: 3px; font-size: 13px; }
  header .segmented { flex-wrap: wrap; margin-top: 4px; }
  header .segmented button { flex-basis: 30%; font-size: 11px; }
  .tally { gap: 0; }
  .tally div:last-child { margin-top: 1px; padding-top: 2px; }
  .progress { margin-top: 0; }
  aside .row { flex-wrap: nowrap; margin-top: 4px; }
  aside button { flex-basis: 0; font-size: inherit; }
  .throttle { height: var(--bar); }
  .rack { bottom: calc(var(--bar) + 4px); max-width: clamp(168px, 48vw, 200px); }
  .trials { bottom: calc(var(--bar) + 4px); }
  .dab { bottom: calc(var(--bar) + 75px); }
}
@media (max-height: 520px) {
  header p, .progress svg { display: none; }
  dialog.results { padding: 8px 12px; }
  .results :is(th, td, .summary) { font-size: 13px; }
}

/* On its side, the throttle's words fit on one line. */
@media (min-width: 568px) and (max-height: 520px), (568px <= width <= 779px) and (max-height: 620px) {
  :root { --header: min(33vw, 58vh, 210px); --bar: 24px; }
  .throttle { flex-direction: row; align-items: center; justify-content: space-between; }
  .alert { right: 214px; }
}

/* On the shortest, the workbench comes down to the trial's controls, so Dab goes beside them. */
@media (max-height: 360px) { .dab { left: 144px; bottom: calc(var(--bar) + 4px); } }
@media (max-height: 319px) { .panel button { --control-height: 26px; } }

/* Where there's no room between the panels, the notices stand on the rack, ahead of the rear wheel. */
@media (max-width: 567px), (max-width: 779px) and (min-height: 621px) {
  :root {
    --strip-left: max(52vw, var(--edge) + min(var(--header), 210px) + 6px);
    --strip: auto var(--edge) var(--above-rack) var(--strip-left); --notice-height: 68px;
  }
  #notices, .toasts, .alert { font-size: min(12px, 3.5vw); }
  .alert { left: calc(var(--edge) + 50px); right: 50vw; }
}

/* Over a board or report they run along the top. It makes way for the one about storage, which stays until it's
   dismissed. Making way for a bog's would move it under a finger, so a tall window keeps room for that,
   and a short one leaves it out. */
:root:has(dialog) { --strip: var(--edge) var(--edge) auto; --strip-width: 600px; --notice-height: 42px; }
@media (min-height: 700px) { :root { --toast-room: 48px; } }
@media (max-height: 699px) { :root:has(dialog) { --toast-display: none; } }
