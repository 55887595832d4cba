@import "stet/look";

/* The page takes its colors from an airmail envelope. */
@palette { color: #23509e; gray: warm }

:root {
  --font-heading: "Iowan Old Style", "Palatino Linotype", Charter, Georgia, serif;
  --paper: light-dark(#f7f3ea, #12110f);
  --airmail: repeating-linear-gradient(
    -45deg, #c8403a 0 14px, transparent 14px 24px, #2f5fb3 24px 38px, transparent 38px 48px
  );
}

html, body { background: var(--paper) }

/* Each kind of ending has one color, wherever it's shown. */
.passing { --tone: var(--primary-text); --tone-soft: var(--selected) }
.delivered { --tone: var(--success); --tone-soft: var(--success-soft) }
.bounced { --tone: var(--destructive); --tone-soft: var(--destructive-soft) }
.looped { --tone: var(--warning); --tone-soft: var(--warning-soft) }
.missed { --tone: var(--muted-foreground); --tone-soft: var(--secondary) }

/* The frame */

.app { display: flex; flex-direction: column; max-width: 110rem; margin: auto; padding: 0 1.5rem 1.25rem }
.app::before { content: ""; position: absolute; inset: 0 0 auto; height: 6px; background: var(--airmail) }
.app main, .screen { display: flex; flex: 1; flex-direction: column; min-height: 0 }
.app main > .alert { margin: 0 0 1rem }
.screen > .empty { margin-top: 1rem }

.masthead { display: flex; flex-wrap: wrap; align-items: center; gap: 0.5rem 2rem; padding: 1.25rem 0 1rem }
.masthead h1 { display: flex; align-items: center; gap: 0.5rem; margin: 0; font-size: 1.5rem }
.masthead h1 svg { width: 1.6rem; height: 1.6rem; color: var(--primary-text) }

/* A question and its answer */

.envelope { display: flex; flex-wrap: wrap; align-items: center; gap: 0.5rem 1.25rem }
.envelope .field { display: flex; flex: 0 1 21rem; align-items: center; gap: 0.6rem; min-width: 0 }
.envelope .field label { font-weight: 600 }
.envelope .field :is(input, select) { flex: 1; min-width: 0; background-color: var(--card) }

.suggestions [role="listbox"] { max-height: min(18rem, var(--available-height)) }

.verdict { margin: 1rem 0 0.75rem; font: 600 1.6rem/1.2 var(--font-heading); overflow-wrap: anywhere }

.answer { display: grid; flex: 1; grid-template-columns: minmax(0, 1fr); gap: 1rem; min-height: 0 }

.stage, .lists {
  display: flex;
  flex-direction: column;
  min-height: 0;
  border: 1px solid var(--border);
  border-radius: 12px;
  background: var(--card);
}

.stage { overflow: hidden }
.lists { gap: 0.9rem; padding: 0.9rem 0.6rem }

.dock { display: flex; flex-direction: column; gap: 0.6rem; padding: 0.7rem 0.9rem; border-top: 1px solid var(--border) }
.caption { overflow-y: auto }
.caption > p { margin: 0 0 0.5rem }

/* Dialogs */

/* A preview leaves the map in plain sight, with the link marked on it. */
dialog.preview { display: flex; flex-direction: column; gap: 1rem; width: min(26rem, 100vw); max-width: none }
dialog.preview::backdrop { background: rgb(0 0 0 / 0.1); backdrop-filter: none }
dialog.preview > * { margin-block: 0 }

dialog.editor { width: min(54rem, 100vw - 2rem); max-width: none }
.form-field { display: grid; grid-template-columns: minmax(0, 1fr); gap: 0.2rem; overflow-wrap: anywhere }
[role="option"]:has(.nobody) { display: none }

/* A toast from one change mustn't cover the buttons that make the next. */
.toasts { --toasts-inset: 4rem 1.5rem auto auto }

/* Nor may it cover a plan's verdict. It goes above the plan's buttons, or beside it if there's room. */
dialog.plan .toasts { --toasts-inset: auto 0.75rem 6.5rem auto }

@media (width >= 50rem) {
  dialog.plan .toasts { --toasts-inset: 4rem 27rem auto auto }
}

/* On a wide screen an answer fills the window, and only its lists scroll. */
@media screen and (width >= 60rem) {
  .app:has(.answer) { height: max(100dvh, 38rem) }
  .answer { grid-template-columns: minmax(0, 1fr) 24rem }
  .lists { overflow-y: auto }

  /* The caption's height is fixed, so that the map doesn't jump as its words change. */
  .caption { height: 4.25rem; transition: height 0.25s }
  .caption.tall { height: 7rem }
}

@media screen and (60rem <= width < 80rem) {
  .caption { height: 7rem }
}

@media (width < 60rem) {
  .masthead { gap: 0.5rem }
  .masthead [role="tablist"] { order: 1; width: 100% }

  /* The buttons go first, so that they stay under a finger as the caption grows. */
  .dock { flex-direction: column-reverse }
  .caption { max-height: 16rem }
}

@media (width < 40rem) {
  .app { padding-inline: 0.75rem }
  .toasts { --toasts-inset: auto 0.75rem 6.5rem auto }
  .masthead h1, .verdict { font-size: 1.2rem }
  .masthead [role="tablist"] { justify-content: space-between; gap: 0.5rem }
  .masthead .toolbar { --gap: 0 }
  .envelope .field { flex-basis: 100% }
  .envelope .field label { width: 3.6rem }
}
