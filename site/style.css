@import "stet/look";

@palette { color: #d6246e; gray: warm }

:root {
  --paper: #fffbf0;
  --ink: #3a2a48;
  --pink: #ee3d8b;
  --purple: #763ab4;
  --blue-green: #087f7b;
  --lemon: #ffd628;
  --wax: url(/wax.svg);
  --wobbly: 16px 9px 18px 8px / 9px 17px 8px 15px;
  --font-sans: "Chalkboard SE", "Comic Sans MS", "Comic Neue", casual, ui-rounded, sans-serif;
  --font-size: 15px;
}

body {
  color: var(--ink);
  background: var(--wax), repeating-linear-gradient(88deg, #fdeeb8 0 46px, #fff6d8 46px 92px);
  min-height: 100dvh;
}

/* The layout. The stage is as large as the window's height allows. */

.kitchen {
  --side: 330px;
  --bars: 184px;
  --stage: max(520px, (100dvh - var(--bars)) * 4 / 3);
  max-width: calc(var(--stage) + var(--side) + 60px);
  margin: 0 auto;
  padding: 10px 16px;
  color: inherit;
  background: none;
  user-select: none;
  -webkit-user-select: none;
}

.kitchen > header {
  display: flex;
  align-items: center;
  gap: 4px 10px;
  margin-bottom: 10px;
}

main {
  display: grid;
  grid-template: "stage brief" auto "stage controls" 1fr "tray controls" auto / minmax(0, 1fr) var(--side);
  gap: 12px 28px;
}

/* Crayon lettering and buttons. */

h1 { flex: 1; min-width: 0; margin: 0; font-size: 30px; color: var(--purple) }
h1 path:nth-child(n + 13):nth-child(-n + 16) { stroke: var(--pink) }
h1 path:nth-child(n + 17) { stroke: var(--blue-green) }
h2 { margin: 0; font-size: 24px; color: var(--purple) }

h2.typed { font-weight: 700; line-height: 1.3; white-space: pre-wrap; overflow-wrap: anywhere }

.lettering {
  display: block;
  max-width: 100%;
  height: auto;
  fill: none;
  stroke: currentColor;
  stroke-width: 2.6;
  stroke-linecap: round;
  stroke-linejoin: round;
  mask: linear-gradient(#000 0 0) subtract, var(--wax);
}

button {
  --crayon: var(--paper);
  color: var(--ink);
  background: var(--wax) border-box, var(--crayon);
  border: 2px solid var(--ink);
  border-radius: var(--wobbly);
  font-weight: 600;
  transition: rotate 0.12s, scale 0.12s;
}

button:hover:enabled { rotate: -1.5deg }
button:disabled { opacity: 0.4 }
button[aria-pressed="true"] { --crayon: #a9d4f5 }
button.primary { --crayon: #ffb9d7 }

/* Each picture is a little cup, which fills with pink when it's solved. */

.album { display: flex; gap: 5px }

.album.homemade { flex-wrap: wrap; justify-content: end; margin: -4px 0 8px }
.kitchen:has(.homemade) { --bars: 220px }

.album button {
  width: 31px;
  min-width: 0;
  height: 32px;
  min-height: 0;
  padding: 0;
  border-top: 1px solid #a5afc0;
  border-radius: 2px 2px 11px 10px / 2px 2px 26px 24px;
}

.album .solved { --crayon: linear-gradient(var(--paper) 18%, #ff9cc7 18%) }
.album button[aria-current="true"] { rotate: 11deg; scale: 1.15; box-shadow: 0 0 0 3px #f58c28 }

/* The table. */

.stage {
  grid-area: stage;
  position: relative;
  align-self: start;
  aspect-ratio: 4 / 3;
  background: var(--paper);
  border-radius: var(--wobbly);
  box-shadow: 0 2px 10px #3a2a4830;
}

.stage canvas {
  position: absolute;
  inset: 0;
  width: 100%;
  height: 100%;
  border-radius: inherit;
  touch-action: none;
}

#tower.can-grab { cursor: grab }
#tower.grabbing { cursor: grabbing }

.give-up { position: absolute; top: 10px; right: 10px }

/* No piece can be picked in the lowest 7% of a scene. These buttons keep to that, and hang over
   the table's edge where it's too thin for them. */
.piece-tools {
  position: absolute;
  bottom: min(3px, 7% - 32px);
  left: 50%;
  translate: -50%;
  display: flex;
  gap: 6px;
}

.piece-tools button { min-width: 44px; min-height: 0; height: 32px; white-space: nowrap }

/* The tray. */

.tray { grid-area: tray; display: flex; flex-wrap: wrap; align-items: center; gap: 10px }
.supplies, .tools { display: flex; gap: 8px; min-width: 0 }
.tools { margin-left: auto }

.supply {
  position: relative;
  display: grid;
  grid-template-columns: minmax(0, 1fr);
  gap: 0;
  flex: 0 1 72px;
  width: 72px;
  min-width: 0;
  height: auto;
  padding: 3px;
  touch-action: none;
}

.supply small { font-size: 12px; line-height: 16px; color: inherit }
.supply:enabled { cursor: grab }
.supply canvas { width: 100%; min-width: 0; aspect-ratio: 1; pointer-events: none }

.supply b {
  position: absolute;
  top: -7px;
  right: -7px;
  width: 24px;
  line-height: 24px;
  color: #fff;
  background: var(--purple);
  border-radius: 50% 44% 52% 46%;
}

/* The picture on the wall. */

.brief { grid-area: brief; display: grid; gap: 6px; align-content: start }
.brief p { margin: 0 }
.keepsake { display: flex; flex-wrap: wrap; gap: 4px 8px }
.keepsake p, .keepsake input { flex: 1 0 100% }

.taped {
  position: relative;
  margin: 20px 4px 14px;
  background: #fff;
  box-shadow: 1px 4px 9px #3a2a4838;
  rotate: 2deg;
}

.taped canvas { display: block; width: 100%; aspect-ratio: 4 / 3 }

.taped::before, .taped::after {
  content: "";
  position: absolute;
  top: -3%;
  width: 20%;
  height: 9%;
  background: var(--wax), #ecd58acc;
}

.taped::before { left: -5%; rotate: -30deg }
.taped::after { right: -4%; rotate: 24deg }

/* The lemon's controls. */

.controls { grid-area: controls; display: grid; gap: 10px; align-content: end }
.verdict { margin: 0; min-height: 3em; align-content: end; font-weight: 700 }
.verdict.won { min-height: 2em; font-size: 1.5em; color: #c81a68 }

#squeeze {
  --crayon: var(--lemon);
  display: grid;
  justify-items: center;
  gap: 2px;
  height: auto;
  padding: 14px 12px 8px;
  font-size: 27px;
  border-radius: 60px 22px 64px 20px / 50px 20px 52px 18px;
  touch-action: none;
}

#squeeze small { font-size: 14px; color: inherit }
#squeeze.squeezing { scale: 0.95 0.9 }
#squeeze[aria-disabled="true"] { --crayon: #f6edc4 }

.pace { display: flex; align-items: center; gap: 10px }
.pace input { flex: 1; min-width: 0 }
.afterward { display: flex; gap: 10px }
.afterward button { flex: 1; white-space: nowrap; min-height: 44px }

progress { width: 100% }

/* The dialogs. */

dialog { color: var(--ink); background: var(--paper); border-radius: var(--wobbly) }
dialog.note { width: min(400px, 94vw) }
dialog h2 { overflow-wrap: anywhere }
.note [role="alert"] { margin: 0; font-weight: 700 }
input { user-select: text; -webkit-user-select: text }

dialog.help { width: min(720px, 94vw); max-width: none }
.help header { display: flex; align-items: center; justify-content: space-between }
.help li { margin-bottom: 6px }
.help dl { display: block; columns: 270px; column-gap: 32px }

@media (min-width: 861px) and (max-height: 740px) {
  .taped { justify-self: center; width: 72%; margin-block: 12px 8px }
}

@media (max-width: 860px) {
  .kitchen { padding: 8px 10px }
  .kitchen > header { flex-wrap: wrap }
  .stage { justify-self: center; width: min(100%, (100dvh - 90px) * 4 / 3); margin-bottom: 16px }
  h1 { font-size: 20px }
  h2 { font-size: 19px }
  main { grid-template: "brief" "stage" "tray" "controls" / minmax(0, 1fr); gap: 8px }
  .brief { grid-template: auto 1fr / min(32%, 170px) minmax(0, 1fr); gap: 2px 14px; font-size: 14px }
  .taped { grid-row: span 2; align-self: start; margin: 4px 0 }
  .keepsake { grid-column: 1 / -1 }
  .controls { gap: 4px }
  .album { order: 1; flex: 1 0 100%; min-width: 0; padding: 8px; overflow-x: auto }
  .kitchen:has(.homemade) .album { flex-wrap: wrap }
  .album.homemade { justify-content: start; margin: -20px 0 4px }
  .album button { flex: none }
  .supply { flex-basis: 56px; width: 56px; padding-inline: 1px }
  .supply small { font-size: 11px }
  .piece-tools { bottom: min(0px, 5% - 28px); gap: 4px }
  .piece-tools button { height: 28px; padding-inline: 8px; font-size: 13px }
  #squeeze { padding: 8px 12px 4px; font-size: 22px }
}
