@import "stet/look";
@palette { color: #e08a4c; gray: warm }

:root { --font-size: 14px; --cream: #fbf6e6; --clay: #c8703f; --sun: #f5b82a; --edge: 14px; }
html, body { margin: 0; height: 100%; overflow: hidden; background: #1c1412; }
main { color: var(--cream); user-select: none; -webkit-user-select: none; }
canvas { position: fixed; inset: 0; width: 100%; height: 100%; touch-action: none; cursor: ew-resize; }

.panel { position: fixed; top: var(--edge); padding: 12px 14px; border-radius: 12px; background: rgb(22 38 40 / 0.86); }
h1 { margin: 0; font: 600 20px/1.2 Georgia, serif; }
.alert { position: fixed; top: 50%; left: 50%; translate: -50% -50%; }

/* The count of the grains */
aside.panel { right: var(--edge); width: 226px; }
aside .row { --gap: 6px; flex-wrap: nowrap; margin-top: 10px; }
aside button { flex: 1; }
.tally { display: grid; gap: 1px; margin: 0; font-variant-numeric: tabular-nums; }
.tally div { display: flex; justify-content: space-between; }
.tally dt { color: #c4d3cf; font-size: inherit; font-weight: 400; }
.tally dd { margin: 0; }
.tally div:last-child { margin-top: 3px; padding-top: 4px; border-top: 1px solid #ffffff40; font-weight: 600; }

/* The throttle */
.throttle {
  position: fixed; inset: auto 0 0; height: 36px; padding: 0 var(--edge); pointer-events: none;
  display: flex; align-items: center; justify-content: space-between; background: #120c0a;
}
.throttle p { position: relative; margin: 0; white-space: nowrap; font-variant-numeric: tabular-nums; }
.throttle strong { display: inline-block; min-width: 8.2em; }
.effort, .speed { position: absolute; left: 0; bottom: 0; transition: width 80ms linear; }
.effort { top: 0; background: linear-gradient(90deg, #3a2015, #8a4222); border-right: 3px solid var(--sun); }
.speed { height: 3px; background: #86c3c8; }
.traction.gripping { color: #b6e3c2; }
.traction.spinning { color: var(--sun); }

/* The workbench */
header.panel { left: var(--edge); width: 296px; }
header p { margin: 2px 0 8px; color: #c4d3cf; }
header .segmented { display: flex; margin-top: 8px; }
header .segmented button { flex: 1; padding-inline: 0; }
.carving { display: block; width: 100%; border-radius: 6px; background: #cfc8b2; touch-action: none; cursor: crosshair; }
.carving .sheet { fill: var(--cream); }
.carving .peg { fill: #8d8570; }
.carving .neighbors { fill: #74746f; }
.carving .tooth { fill: #23252b; }
.carving .sidewall { fill: #d2ab72; }
.carving .cursor { fill: none; }
.carving:focus-visible .cursor { fill: var(--clay); }
