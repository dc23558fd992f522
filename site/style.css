@import "stet/look";

@palette { color: #ffc933; gray: cool }

html, body { margin: 0; background: #1b2029 }

/* A strip along the bottom of the window is kept for the notice, so that it covers and moves nothing. */
:root { --notice-height: 2.25rem }

main { display: grid; grid-template: minmax(7.5rem, 1fr) auto / minmax(0, 1fr); height: calc(100dvh - var(--notice-height)); overflow: auto }

.stage { position: relative; overflow: hidden; user-select: none; -webkit-user-select: none }
.stage canvas { position: absolute; inset: 0; width: 100%; height: 100%; touch-action: none }

/* The title is an enamel street sign. */
h1 {
  position: absolute;
  z-index: 1;
  top: 1rem;
  left: 1.25rem;
  margin: 0;
  padding: 0.55em 0.9em;
  border-radius: 0.45em;
  outline: 2px solid #f4f1e8;
  outline-offset: -0.3em;
  background: #1c3f86;
  box-shadow: 0 4px 12px #0008;
  color: #f4f1e8;
  font: 700 1.4rem/1.1 Georgia, "Liberation Serif", serif;
  rotate: -2deg;
  pointer-events: none;
}

.dock {
  display: grid;
  grid-template: "caption caption caption" "tally tools options" / 1fr auto 1fr;
  align-items: center;
  gap: 0.6rem 1.5rem;
  padding: 0.4rem 1.5rem 0.25rem;
  background: #1b2029;
  color: #e9edf3;
}

.tally { grid-area: tally; display: flex; gap: 1.1rem; margin: 0 }
.tally div { display: flex; flex-direction: column-reverse }
.tally dt { color: #a3adbd; font-size: 0.78rem; font-weight: 400; white-space: nowrap }
.tally dd { margin: 0; color: #f7d488; font-size: 1.3rem; font-weight: 700; line-height: 1.2; font-variant-numeric: tabular-nums; white-space: nowrap }
.tally .wobbly dd { color: #9fdcfa }
.tally .people dd { color: #f5a8d4 }

.options { grid-area: options; display: flex; justify-content: end; gap: 0.4rem }

:is(.tools, .options) button { border: 1px solid #3a4354; background: #262d3a; color: inherit; white-space: nowrap }
:is(.tools, .options) button:hover { background: #323b4c }
.options button[aria-pressed="true"] { border-color: #9fdcfa; background: #1f4460 }

.tools { grid-area: tools; display: flex; gap: 0.4rem }
.tools button { flex: 1; height: 2.9rem; padding-inline: 0.8rem; font-size: 1rem; font-weight: 600 }
.tools button[aria-pressed="true"] { border-color: #ffcc2e; background: #ffcc2e; color: #2a2105 }

.caption { grid-area: caption; display: grid; place-content: center; height: 1lh; max-width: none; margin: 0; font-size: 1.05rem; text-align: center }

/* The caption's height is fixed, so that it never moves the sidewalk. It has the one, two or three
   lines that the longest needs, which is three names and a count of grains. That goes by ems and
   not by the layout, so that enlarged text gets its lines sooner. */
@media (25em < width <= 50em), (50em < width <= 60em) and (height >= 501px) { .caption { height: 2lh } }
@media (width <= 25em) { .caption { height: 3lh } }

/* The dares are a paper note, taped to the wall. */
.dares {
  position: absolute;
  top: 1rem;
  right: 1.25rem;
  --muted-foreground: #75623f;
  width: 14.5rem;
  max-height: calc(100% - 2rem);
  margin: 0;
  padding: 0;
  overflow: auto;
  border: 0;
  border-radius: 4px;
  background: #fbf4df;
  box-shadow: 0 4px 12px #0008;
  color: #33291a;
  font-size: 0.88rem;
}
.dares summary { margin: 0; padding: 0.55rem 0.8rem; color: inherit }
.dares summary span { display: grid; animation: arrive 0.7s }
.dares small { color: #75623f }
.dares ul { display: grid; gap: 0.4rem; margin: 0; padding: 0.6rem 0.8rem 0.8rem; border-top: 1px dashed #c9b991 }
.dares li { display: flex; align-items: center; gap: 0.5rem; margin: 0 }
.dares button { width: calc(100% - 1.6rem); margin: 0 0.8rem 0.8rem; padding-inline: 0.3rem; border: 1px solid #c9b991; background: #f1e6c6; color: inherit; font-size: inherit; white-space: normal }
.dares button:hover { background: #e8d9ae }
.dares .done { color: #27734a; text-decoration: line-through }

@keyframes arrive { from { opacity: 0; translate: 0 0.6rem; color: #27734a } }
@media (prefers-reduced-motion: reduce) { .dares summary span { animation: none } }

#sidewalk { cursor: pointer; outline-offset: -3px; -webkit-tap-highlight-color: transparent }

.toasts {
  --toasts-inset: auto 0 0;
  place-content: center;
  width: max-content;
  max-width: calc(100% - 1.2rem);
  height: var(--notice-height);
  margin: 0 auto;
  padding: 0;
  overflow: clip;
}
.toast { margin: 0; padding-block: 0; box-shadow: none; white-space: nowrap }
.toast > :not(button) { min-width: 0; overflow: hidden; text-overflow: ellipsis }
dialog { bottom: var(--notice-height); max-height: calc(100dvh - var(--notice-height) - 1rem) }
dialog h2:focus { outline: none }

/* The layouts. Every window has exactly one, and gets the blocks below that name it. The rules above
   are all that the wide one needs. src/layout.tests lists the narrowest width of each.

   Layout    Width in pixels   Height      The tools, the counts and the options
   wide      over 1240         over 500    share one row
   medium    681 to 1240       over 500    take two rows
   narrow    441 to 680        over 500    take two rows
             441 to 639        up to 500
   phone     up to 440         any         take a row each
   low       over 900          up to 500   share one row
   cramped   640 to 900        up to 500   share one row, which has no room to center the tools */

/* Narrow, phone, low and cramped: everything is smaller. */
@media (width <= 680px), (height <= 500px) {
  h1 { top: 0.6rem; left: 0.6rem; width: 8.4rem; font-size: 0.9rem; padding-inline: 0.6em; text-align: center }
  .dares { top: 0.6rem; right: 0.6rem; width: min(100% - 10.4rem, 14rem); font-size: 0.78rem }
  .dares summary { padding: 0.35rem 0.6rem }
  .dock { gap: 0.45rem; padding: 0 0.6rem 0.25rem }
  .caption { font-size: 0.88rem; line-height: 1.25 }
  .tools button { gap: 0.3rem; height: 2.6rem; padding-inline: 0.4rem; font-size: 0.88rem }
  .options { gap: 0.2rem }
  .options button { width: 2.3rem; min-width: 0; padding: 0 }
  .options span { display: none }
  .tally { gap: 0.6rem }
  .tally div { justify-content: start }
  .tally dt { font-size: 0.66rem; line-height: 1.1; white-space: normal }
  .tally dd { font-size: 0.95rem }
}

/* Phone and cramped: five tools only fit with each one's icon above its name. */
@media (width <= 440px), (640px <= width <= 900px) and (height <= 500px) {
  .tools { gap: 0.2rem }
  .tools button { flex-direction: column; justify-content: center; gap: 0; min-width: 2.7rem; padding: 0; font-size: 0.75rem; line-height: 1.2 }
  .options button { width: 2rem }
  .tally { gap: 0.4rem }
}

/* Medium and narrow. */
@media (440px < width <= 1240px) and (height > 500px), (440px < width < 640px) {
  .dock { grid-template: "caption caption" "tools tools" "tally options" / 1fr auto }
}

/* Cramped. */
@media (640px <= width <= 900px) and (height <= 500px) {
  .dock { grid-template-columns: auto auto auto }
}

/* Phone. The smallest phones have smaller print too. */
@media (width <= 440px) {
  .dock { grid-template: "caption" "tools" "tally" "options" / minmax(0, 1fr); gap: 0.3rem }
  .tally { justify-content: space-between }
  .options button { flex: 1; height: 2rem; min-height: 0 }

  @media (width <= 350px) {
    .caption { font-size: 0.82rem }
    .toast { font-size: 0.78rem }
  }
}
