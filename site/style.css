@import "stet/look";

@palette { color: #7a3b69; gray: warm }

:root {
  --font-heading: "Iowan Old Style", Charter, "Bitstream Charter", Georgia, serif;
  --good: light-dark(#23897d, #4cc2b3);
  --caution: light-dark(#dd9a1c, #f0b849);
  --bad: light-dark(#c9332f, #ff7b72);
  --quiet: light-dark(#9a938f, #857e7a);
  --desk: light-dark(#f7f2ec, #1d1819);
}

h1, h2 { font-family: var(--font-heading) }

/* These show typed or loaded text, which may be one long word. A table's other cells keep their words whole. */
p, h1, h2, .customer-link, .stats dd, .tile, .ticks, .facts, .badge, .chip, [role=option], .move-summary, .choices, .finding li, .plan-name, [role=tooltip], [popover] label { overflow-wrap: anywhere }
.plan-name { min-width: 5rem; max-width: 11rem; white-space: normal }
.plan-name.alone { max-width: 9rem }
.customer-link { max-width: 100%; text-align: start; white-space: normal }
table .customer-link { min-width: 5rem; max-width: 12rem }
[popover] label { max-width: 19rem }
[popover] label > :last-child { flex: none } /* A filter's count. */

.masthead {
  display: flex;
  align-items: center;
  gap: 0.25rem 1rem;
  padding: 0.6rem 1.25rem;
  color: #fff;
  background: linear-gradient(100deg, #2b1a3d, #5a2a55 55%, #8f3a48);
  border-bottom: 3px solid #f2a65a;
}
.masthead h1 { display: -webkit-box; -webkit-box-orient: vertical; -webkit-line-clamp: 2; overflow: hidden; margin: 0; font-size: 1.25rem; font-weight: 500; color: inherit }
.wordmark { display: flex; align-items: center; gap: 0.4rem; font-weight: 650; color: #ffc98f }

.results { container-type: inline-size; max-width: 75rem; margin-inline: auto; padding: 0 1.5rem 3rem }
.results > [role=tablist] { position: sticky; top: 0; z-index: 5; padding-top: 0.4rem; background: var(--background) }
.panel { display: grid; grid-template-columns: minmax(0, 1fr); gap: 1rem; margin: 0; padding-top: 1rem }
.stats { display: grid; grid-template-columns: repeat(2, 1fr) }
.stats > div { padding-top: 0; border-top: 0 }
@container (width >= 42rem) {
  .stats { grid-template-columns: repeat(4, 1fr) }
}

.legend { display: flex; flex-wrap: wrap; justify-content: center; gap: 0.25rem 1.1rem; font-size: 0.8rem; color: var(--muted-foreground) }
.legend > span { display: inline-flex; align-items: center; gap: 0.4rem }

.pages { flex-wrap: wrap; justify-content: center; margin-top: 0.25rem; font-size: 0.82rem }

/* The frame */

.app { display: grid; grid-template: auto minmax(0, 1fr) / minmax(0, 1fr) }
@media screen {
  .app { height: 100dvh }
}

.tools { display: flex; align-items: center; gap: 0.25rem; margin-left: auto }
.tools > button { color: inherit }
.tools > button:is(:hover, [aria-expanded=true]) { background: #ffffff26 }

/* The form */

.form { display: grid; grid-template-columns: minmax(0, 1fr); gap: 0.75rem; align-content: start; min-height: 100%; padding: 1.25rem 1.25rem 3rem; background: var(--desk) }
.form > fieldset { display: grid; gap: 1.5rem; min-width: 0; margin: 0.75rem 0 0; padding: 0; border: 0 }

.part { display: grid; grid-template-columns: minmax(0, 1fr); gap: 0.75rem }
.part h2 { display: flex; align-items: center; gap: 0.6rem; margin: 0; font-size: 1.15rem }
.part h2 span { width: 1.5rem; border-radius: 50%; font: 600 0.8rem / 1.5rem var(--font-sans); text-align: center; color: var(--primary-foreground); background: var(--primary) }
.part .stack { --gap: 0.75rem; outline: none }

.entry { display: grid; gap: 0.75rem; padding: 0.85rem; border: 1px solid var(--border); border-radius: var(--radius); background: var(--card) }
.fields { display: grid; grid-template-columns: repeat(2, minmax(0, 1fr)); gap: 0.75rem; align-items: end }
.plan-fields { display: grid; grid-template-columns: minmax(0, 1fr) 5.25rem 4.5rem auto; gap: 0.5rem; align-items: end }
.hint { margin: 0; font-size: 0.8rem; color: var(--muted-foreground) }
.add { width: 100%; border: 1px dashed var(--quiet); background: none; box-shadow: none }

.tiles { display: flex; flex-wrap: wrap; gap: 0.5rem }
.tile { flex: auto; padding: 0.5rem 0.6rem; border: 1px solid var(--border); border-radius: var(--radius); background: var(--card) }
.tile:has(:checked) { border-color: var(--primary) }
.tile small { display: block; color: var(--muted-foreground) }

.ticks { display: grid; grid-template-columns: repeat(auto-fill, minmax(7.5rem, 1fr)); gap: 0.35rem 0.25rem }
.ticks label { gap: 0.35rem; font-size: 0.8rem }

.move-summary { display: grid; grid-template-columns: minmax(0, 1fr) auto auto; gap: 0.2rem 0.5rem; align-items: center; width: 100%; text-align: start; white-space: normal }
.move-summary small { grid-column: 1 / -1; color: var(--muted-foreground) }
.entry h3 { margin: 0; padding-top: 0.75rem; border-top: 1px solid var(--border); font-size: 1rem; color: var(--primary-text) }
.move-summary .claims { grid-column: 1 / -1 }
.exception { grid-template-columns: minmax(0, 1fr) auto; align-items: center; padding-block: 0.4rem }
.form p { margin: 0 }
.picker { display: grid; gap: 0.35rem }

.names summary .badge { margin-left: 0.5rem }
.names .stack { --gap: 0.4rem }
.names .fields { align-items: center; overflow-wrap: anywhere }
.names label > * { grid-column: auto }
.names .headings { margin-top: 0.5rem; font-size: 0.8rem; color: var(--muted-foreground) }
.names small { display: block; font-weight: 400; color: var(--muted-foreground) }

/* Loading a file */

dialog.confirm p { max-height: 50dvh; overflow-y: auto; white-space: pre-line }
dialog:is(.confirm, .refusal) { overflow-wrap: anywhere }
dialog.refusal { width: 40rem }
.refusal :is(h2, p, ul) { margin: 0 }
.refusal ul { padding: 0; list-style: none; font-size: 0.9rem }

/* One customer */

.customer-link { font-size: inherit; font-weight: 600 }
dialog.customer { width: min(34rem, 100vw); max-width: none }
.customer :is(h2, h3) { margin: 0 }
.customer h2 { font-size: 1.5rem }

.facts { display: grid; grid-template-columns: repeat(auto-fill, minmax(8.5rem, 1fr)); gap: 0.75rem; margin: 0 }
.facts dt { font-size: 0.78rem; font-weight: 400; color: var(--muted-foreground) }
.facts dd { margin: 0 }

.verdict, .choices { display: grid; gap: 0.4rem }
.verdict p { margin: 0 }
.choices button { display: grid; gap: 0; justify-content: start; padding: 0.45rem 0.75rem; border: 1px solid var(--border); border-radius: var(--radius); text-align: start; white-space: normal }
.choices button:hover { background: var(--desk) }
.choices [aria-pressed=true] { border-color: var(--primary); box-shadow: inset 4px 0 var(--primary) }
.choices small { color: var(--muted-foreground) }
.exemption { display: grid; grid-template-columns: 1fr auto; gap: 0.5rem; align-items: end }
.exemption button { align-self: end }

.letter {
  margin: 0;
  padding: 1.25rem 1.5rem;
  border: 1px solid var(--border);
  background: light-dark(#fffdf7, #26211f);
  box-shadow: 0 2px 8px #0000000f;
  font: 1rem / 1.45 var(--font-heading);
  white-space: pre-wrap;
}

/* The approval, and its record */

.tools .verdict-pill { margin-right: 0.5rem; border-radius: 2rem; color: #8c1d1a; background: #ffdcd6; white-space: nowrap }
.tools .verdict-pill.sound { color: #0d4d45; background: #c9f2e8 }
.tools .verdict-pill:hover { background: #fff }

.panel > h2, .approval h2 { margin: 0.75rem 0 0; font-size: 1.35rem }
.approval { width: min(34rem, 100%); margin-inline: auto }
.checklist { display: grid; gap: 0.6rem; margin: 0; padding: 0 }
.checklist li { display: flex; align-items: center; gap: 0.6rem; margin: 0 }
.checklist svg { flex: none; color: var(--good) }
.checklist .failed svg { color: var(--bad) }
.checklist .badge { flex: none; margin-left: auto }

.record-heading { display: flex; align-items: center; justify-content: space-between; gap: 2rem }
.record-heading h2 { margin: 0.5rem 0; font-size: 1.75rem }
.record-heading p, .exemptions, .given-names { margin: 0; overflow-wrap: anywhere }
.stamp {
  display: grid;
  flex: none;
  padding: 0.4rem 0.9rem;
  border: 4px double;
  border-radius: 0.5rem;
  font-size: 1.15rem;
  font-weight: 800;
  letter-spacing: 0.12em;
  text-align: center;
  text-transform: uppercase;
  color: var(--good);
  rotate: -6deg;
}
.stamp small { font-size: 0.65rem; color: inherit }
@media (prefers-reduced-motion: no-preference) {
  .stamp { animation: stamp 0.25s ease-in }
}
@keyframes stamp { from { opacity: 0; scale: 1.25 } }

/* Narrow screens and paper have one pane at a time. */

.sides { display: none }

@media print, (width < 60rem) {
  .app .panes { display: block }
  .app .pane { width: 100%; min-width: 0; height: 100% }
  .app .panes > :not(.pane) { display: none }
}

@media screen and (width < 60rem) {
  .app:not(.form-in-front) .pane:has(.form), .form-in-front .pane:has(.results) { display: none }
  .sides { display: flex; width: auto; margin: 0.5rem }
  .sides button { flex: 1 }
  .masthead { flex-wrap: wrap; padding-inline: 1rem 0.5rem; column-gap: 0 }
  .masthead h1 { order: 1; width: 100% }
  .results { padding-inline: 1rem }
  .form { padding-inline: 1rem }
  .record-heading { flex-wrap: wrap; gap: 1rem }
}

@media print {
  .app { display: block; print-color-adjust: exact }
  .app :is(.panes, .pane) { height: auto; overflow: visible }
  .masthead, .app .pane:has(.form), .screen-only, .results > [role=tablist] { display: none }
  .results { padding: 0 0.75rem } /* The table's box and the tilted stamp reach past their edges. */
  .customer-link { color: inherit; text-decoration: none }
  .panel { outline: none } /* It has the focus after an approval by the keyboard. */
  .panel > h2:has(+ .notice) { break-before: page }

  /* The look only paints over what's behind a dialog, and a PDF would still hold its text. */
  .app:has(> dialog.customer) > :not(dialog.customer) { display: none }
  dialog.customer { padding-bottom: 0 } /* It could spill onto a sheet of its own. */
}
