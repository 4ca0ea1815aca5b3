@import "stet/look";

@palette { color: #5fd0e8; gray: cool }

/* The page is always dark, so that the ice is the brightest thing on it. */
:root.dark {
  --background: #071522;
  --card: #0e2335;
  --popover: #0e2335;
  --secondary: #17324a;
  --muted-foreground: #93abc0;
  --gold: #ffd27a;
  --mint: #7fe8c8;
  --font-heading: "Iowan Old Style", "Palatino Linotype", Palatino, Georgia, serif;
  --radius: 10px;
}

body { background: radial-gradient(120% 70% at 30% 0, #12304a, transparent) no-repeat, var(--background); min-height: 100dvh }
h1, h2 { font-family: var(--font-heading); font-weight: 500; letter-spacing: 0 }

/* The chart is as large as the window allows, with the panel beside it. */
.page {
  --panel: 21rem;
  --hint-row: 2rem;
  width: min(100%, (100dvh - 4.75rem - var(--hint-row)) * 4 / 3 + var(--panel) + 4.75rem);
  min-width: min(100%, 56rem);
  margin-inline: auto;
  padding: 0 1.5rem var(--hint-row);
}

.page > header { display: flex; align-items: center; gap: 0.25rem; height: 4.5rem }
.page > header [aria-pressed]:not(:hover) { background: none }
h1 { margin: 0 auto 0 0; font-size: 1.7rem; white-space: nowrap }
h1 span { color: var(--muted-foreground); font-style: italic }

main {
  --columns: minmax(0, 1fr) var(--panel);
  display: grid;
  grid-template: "board story" auto "board figures" 1fr "board advice" auto "board controls" auto / var(--columns);
  gap: 1rem 1.75rem;
}

/* In a short window, the chart stays in sight while the panel scrolls. It's never as tall as the
   window, since a finger on it draws, and needs somewhere else to scroll by. */
.board { grid-area: board; place-self: start center; width: 100%; max-width: calc((100svh - 3rem) * 4 / 3); position: sticky; top: 0.5rem }

/* The hint has a row under the chart. It's there even when empty, so that nothing jumps. */
.board { display: grid; grid-template: auto minmax(var(--hint-row), auto) / minmax(0, 1fr); margin-bottom: calc(-1 * var(--hint-row)) }

#chart {
  display: block;
  width: 100%;
  aspect-ratio: 4 / 3;
  border-radius: 14px;
  box-shadow: 0 0 0 1px #ffffff1c, 0 18px 50px #0008;
  cursor: crosshair;
  touch-action: none;
  user-select: none;
  -webkit-user-select: none;
  -webkit-tap-highlight-color: transparent;
}

.hint { place-self: center; margin: 0; color: var(--gold); font-size: 0.9rem; line-height: 1.2; text-align: center }

.story { grid-area: story; display: grid; gap: 0.3rem }
.story h2 { font-size: 1.8rem; line-height: 1.15 }
.story p { color: #b9cddd; font-size: 0.95rem; line-height: 1.5 }

.figures { grid-area: figures; display: grid; grid-template: "tides tides" "crack crack" ". ." / auto 1fr; align-content: start; gap: 1rem 1.5rem; margin: 0 }
.figures > div { display: grid; gap: 0.3rem }
.tides-figure { grid-area: tides }
.crack-figure { grid-area: crack }
.figures dd { margin: 0; font-variant-numeric: tabular-nums }
.figures .spread { display: flex; align-items: baseline; justify-content: space-between }
.figures small { color: var(--muted-foreground) }
.figures dt, .story .eyebrow { color: var(--muted-foreground); font-size: 0.72rem; font-weight: 600; letter-spacing: 0.07em; text-transform: uppercase }
.figures b { font-size: 1.5rem; line-height: 1 }

.gauge { display: flex; gap: 2px; height: 0.55rem }
.gauge i { flex: 1; border-radius: 2px; background: #6fd6f2; transition: background 0.2s }
.gauge .spent { background: #ffffff1a }

.tides { display: flex; flex-wrap: wrap; gap: 0.35rem; margin: 0; padding: 0; list-style: none }
.tides li { display: flex; align-items: center; gap: 0.25rem; margin: 0; padding: 0.3rem 0.55rem; border: 1px solid #ffffff26; border-radius: 99px; font-size: 0.85rem; text-transform: capitalize }
.tides .past { border-color: transparent; color: var(--muted-foreground); text-decoration: line-through }
.tides [aria-current] { border-color: #6fd6f2; background: #6fd6f226; font-weight: 600 }
.to-east { rotate: 90deg }
.to-south { rotate: 180deg }
.to-west { rotate: 270deg }

.advice { grid-area: advice; display: flex; align-items: center; min-height: 4rem; margin: 0; padding: 0.5rem 0.8rem; border-radius: var(--radius); background: #ffffff0f; font-size: 0.9rem; line-height: 1.35 }
.tone-good { background: #7fe8c81f; color: var(--mint) }
.tone-warning { background: #ffd27a1c; color: var(--gold) }

.controls { grid-area: controls; display: flex; flex-wrap: wrap; gap: 0.5rem }
.controls button { flex: auto; min-height: 2.6rem }
.controls [aria-pressed=true] { background: #ffd27a24; color: var(--gold) }
.controls .primary { width: 100%; min-height: 3.1rem; font-size: 1.05rem; font-weight: 600 }

.stars { display: inline-flex; gap: 0.12em; color: #ffffff38 }
.stars svg { width: 1em; height: 1em }
.stars .earned { color: var(--gold); fill: currentColor }

/* When a game is over, its card heads the panel, in place of the story. */
main:has(.ending) { grid-template: "board story" auto "board ending" auto "board figures" 1fr "board advice" auto "board controls" auto / var(--columns) }
main:has(.ending) .story h2 + p { display: none }

.ending {
  grid-area: ending;
  display: grid;
  align-content: center;
  justify-items: center;
  gap: 0.5rem;
  padding: 0.9rem;
  border: 1px solid #ffffff26;
  border-radius: 16px;
  background: var(--card);
  text-align: center;
  animation: surface 0.5s ease-out;
}

.ending > * { margin: 0 }
.ending .stars { font-size: 2.1rem }
.ending h2 { font-size: 1.7rem }
.ending p { color: #b9cddd }
.ending footer { display: flex; gap: 0.5rem; margin-top: 0.4rem }
@keyframes surface { from { opacity: 0; scale: 0.94 } }
@media (prefers-reduced-motion: reduce) { .ending { animation: none } }

/* The editor has the game's layout, with brushes and settings in place of the figures. */
.editor { grid-template: "board story" auto "board brushes" auto "board settings" 1fr "board advice" auto "board controls" auto / var(--columns) }
.editor .advice { gap: 0.6rem; min-height: 3.6rem }
.editor .advice .stars { flex: none }
.editor .controls button { width: auto; min-height: 2.8rem }
.editor .controls .primary { flex-grow: 3 }
.editor .hint { display: none; color: var(--muted-foreground) }
.controls .warning { width: 100% }

.brushes { grid-area: brushes; display: grid; grid-template-columns: repeat(3, auto); gap: 0.35rem }
.brushes button { justify-content: start; gap: 0.35rem; min-height: 2.4rem; padding-inline: 0.5rem 0.25rem; font-size: 0.85rem }
.brushes [aria-pressed=true] { background: #6fd6f226; box-shadow: inset 0 0 0 2px #6fd6f2 }
.swatch { flex: none; width: 1rem; height: 1rem; border-radius: 4px; box-shadow: 0 0 0 1px #ffffff40 }
.land { background: #8d6d70 }
.water { background: #0b3550 }
.ice { background: #eaf3f9 }

.settings { grid-area: settings; display: grid; grid-template-columns: minmax(0, 1fr) 4rem 4.2rem; align-content: start; align-items: start; gap: 0.6rem 0.5rem }
.settings input, .settings select { width: 100%; min-width: 0 }
.tide-fields { grid-column: 1 / -1; display: grid; grid-template-columns: 1fr auto auto; align-items: center; gap: 0.35rem }
.tide-fields span { font-size: 0.875rem; font-weight: 500 }
.tide-fields div { grid-column: 1 / -1; display: grid; grid-template-columns: repeat(auto-fill, minmax(6rem, 1fr)); gap: 0.35rem }
.tide-fields select { text-transform: capitalize }

dialog > header { display: flex; align-items: center; gap: 1rem }
dialog > header h2 { margin-inline-end: auto; font-size: 1.5rem }
dialog > .unsaved { position: sticky; top: -1.5rem; z-index: 1; display: block; padding-block: 0.4rem; background: var(--popover) }
.uncopied textarea { height: 7rem; field-sizing: fixed; word-break: break-all }

/* A toast is over the page's header, where it hides neither the game's buttons nor its figures. */
.toasts { --toasts-inset: 0.25rem 0 auto 0; margin-inline: auto }

#total-stars { margin: 0; color: var(--gold) }

.atlas { width: min(52rem, 100% - 1.5rem); max-width: none }
.atlas ol { display: grid; grid-template-columns: repeat(auto-fill, minmax(min(10.5rem, 45%), 1fr)); gap: 0.5rem; margin: 0; padding: 0; list-style: none }
.atlas li { position: relative; min-width: 0; margin: 0 }
.tile { display: grid; gap: 0.25rem; width: 100%; padding: 0.4rem; border-radius: 12px; font-size: 0.875rem; text-align: start }
.tile:hover, .atlas [aria-current=true] { background: #ffffff17 }
.atlas .standing { display: flex; align-items: center; justify-content: space-between; height: 1.4rem }
.atlas canvas { width: 100%; border-radius: 8px }
.atlas .actions { display: flex }
.atlas .actions button { flex: auto; padding-inline: 0.25rem }
.atlas ol + header { margin-block: 0.5rem }
.atlas h3 { margin: 0 auto 0 0; font: 500 1.3rem var(--font-heading) }

/* A level's Copy ends its row of stars. "In progress" goes between them, or below if it won't fit. */
.levels { align-items: start }
.levels .standing { flex-wrap: wrap; justify-content: start; gap: 0.25rem; height: auto; min-height: 1.4rem; padding-inline-end: 2.7rem }
.levels .badge { max-width: 100%; height: auto; white-space: normal }
.levels .copy { position: absolute; inset-inline-end: 0; bottom: 0.05rem; height: 1.9rem; min-height: 0; padding-inline: 0.4rem; color: var(--muted-foreground) }

/* A chart's name can be any 30 characters, and shows as it was typed. */
.tile .name, .story h2, .confirm h2 { overflow-wrap: anywhere; white-space: pre-wrap }

.help { width: min(38rem, 100% - 1.5rem); max-width: none }
.help ol { display: grid; gap: 0.4rem; margin: 0 0 1.25rem; padding-inline-start: 1.25rem }
.help li { margin: 0 }
.help section > * { margin: 0 }
.help section { display: grid; gap: 0.4rem; margin-top: 1.25rem; font-size: 0.875rem }
.help .shortcuts { display: grid; grid-template-columns: 1fr 1fr; gap: 0 1.5rem }
.legend { display: grid; grid-template-columns: repeat(auto-fill, minmax(15rem, 1fr)); gap: 0.5rem; padding: 0; font-size: 0.875rem }
.legend li { display: flex; align-items: center; gap: 0.6rem }
.legend i { flex: none; width: 1.4rem; height: 1.4rem; border-radius: 5px }
.in-reach { background: #cbbdf7; outline: 2px solid #5a2db8; outline-offset: -4px }
.leaving { background: #a3ebd8 }
.jammed { background: repeating-linear-gradient(135deg, #f2dfb8 0 4px, #e6b974 4px 6px) }
.ridge { background: #9cc6e6 }
.shoal { background: #6cc6cb }
.sea { background: #1461ab }

/* In a small window, the level's name stays above the chart, and its story comes last. */
@media (width <= 40rem), (height <= 32rem), (aspect-ratio <= 1) {
  .page { --hint-row: 1.5rem; width: 100%; min-width: 0; padding-inline: 0.75rem }
  .page > header { gap: 0; height: 3.25rem }
  h1 { font-size: min(1.15rem, 4.4vw) }
  .story { display: contents }
  .story h2 { grid-area: title; max-height: 1lh; margin-inline-end: 6rem; overflow: clip; overflow-clip-margin: 0.2em; font-size: 1.2rem; text-overflow: ellipsis; white-space: pre; contain: inline-size }
  .story p { grid-area: story; font-size: 0.875rem; line-height: 1.4 }
  .story .eyebrow { grid-area: title; place-self: center end }
  .hint { font-size: 0.8rem }
  .ending { gap: 0.3rem; padding: 0.6rem }
  .ending .stars, .ending h2 { font-size: 1.4rem }

  /* The card pushes the buttons out of sight, but the warning that its stars are unsaved stays in view. */
  main:has(.ending) .unsaved { position: fixed; inset: auto 0 0; padding: 0.15rem; background: var(--background); font-size: min(0.8rem, 3.6vw); line-height: 1.2; text-align: center; pointer-events: none }

  /* A chart's two extra buttons are icons beside the tide's, and five or six tides lose their arrows. */
  .controls { --icon-button: 3rem }
  .controls:has(.for-chart) .primary { order: -2; width: calc(100% - 2 * var(--icon-button) - 1rem) }
  .controls .for-chart { order: -1; flex: none; width: var(--icon-button); height: auto }
  .for-chart span, .tides:has(> :nth-child(5)) svg { display: none }
}

/* On an upright phone or tablet, the panel goes below the chart. */
@media (width < 35rem), (width <= 40rem) and (height > 32rem), (aspect-ratio <= 1) {
  main {
    --columns: auto minmax(0, 1fr);
    grid-template: "title title" "board board" "crack crack" "advice advice" "controls controls" "tides tides" ". ." "story story" / var(--columns);
    gap: 0.6rem 1.5rem;
  }

  .figures { display: contents }
  .board { position: relative; top: 0; width: calc(100% + 1.5rem); margin: 0 -0.75rem -0.5rem }
  #chart { border-radius: 0; box-shadow: none }

  /* The chart shrinks if the card wouldn't fit under it. */
  main:has(.ending) { grid-template: "title title" "board board" "ending ending" "crack crack" "advice advice" "controls controls" "tides tides" ". ." / var(--columns) }
  main:has(.ending) .board { --hint-row: 0.5rem; max-width: max((100svh - 17.5rem) * 4 / 3, 7rem) }

  .editor { grid-template: "title" "board" "brushes" "advice" "controls" "settings" / minmax(0, 1fr); padding-bottom: 1rem }
  .editor .board { --hint-row: 0.5rem }
}

/* On a sideways phone, the panel is packed tightly enough to fit beside the chart. */
@media (width >= 35rem) and (height <= 32rem) {
  .page > header { height: 2.75rem }
  main {
    --columns: minmax(0, calc((100svh - 6.25rem) * 4 / 3)) minmax(17rem, 1fr);
    grid-template: "title figures" auto "board figures" 1fr "board advice" auto "board controls" auto "story story" auto / var(--columns);
    gap: 0.4rem 0.75rem;
  }

  main:has(.ending) { grid-template: "title ." auto "board ending" 1fr "figures advice" auto "figures controls" auto / var(--columns) }
  .ending { margin-bottom: var(--hint-row) }
  .board { margin-bottom: 0 }
  .figures { gap: 0.65rem 1rem; padding-top: 0.3rem }
  .figures > div { gap: 0.15rem }
  .figures dt { line-height: 1.2 }
  .figures b { font-size: 1.2rem }
  .figures small { font-size: 0.75rem }
  .gauge { gap: 1px; height: 0.4rem }
  .tides { gap: 0.2rem }
  .tides li { gap: 0.1rem; padding: 0.1rem 0.4rem; font-size: 0.8rem }
  .advice { min-height: 3.6rem; padding: 0.2rem 0.6rem; font-size: 0.8rem; line-height: 1.3 }
  .controls { gap: 0.35rem }
  .controls button { min-height: 2.3rem; padding-inline: 0.4rem }
  .controls .primary { min-height: 2.5rem; font-size: 1rem }

  .editor { grid-template: "title brushes" auto "board brushes" 1fr "board advice" auto "board controls" auto "settings settings" auto / var(--columns) }
  .editor .controls button { min-height: 2.5rem }
  .editor .hint { display: block }
  .settings { padding-top: 0.5rem }
  .brushes { grid-template-columns: repeat(3, 1fr) }
  .brushes button { flex-direction: column; justify-content: center; gap: 0.15rem; height: auto; padding: 0.1rem; font-size: 0.8rem }
  .controls { --icon-button: 2.3rem }
  .controls .for-chart { padding: 0 }
  .tides:has(> :nth-child(5)) li { padding-inline: 0.15rem; font-size: 0.75rem }
}
