@import "stet/look";

/* The page takes its colors from an airmail envelope. */
@palette { color: #23509e; gray: warm }

:root {
  --font-heading: "Iowan Old Style", "Palatino Linotype", Charter, Georgia, serif;
  --paper: light-dark(#f7f3ea, #171614);
  --airmail: repeating-linear-gradient(-45deg, #c8403a 0 14px, transparent 14px 24px, #2f5fb3 24px 38px, transparent 38px 48px);
}

body { background: var(--paper) }

/* Each kind of ending has one color, wherever it's shown. */
.passing { --tone: var(--primary-text); --tone-soft: var(--selected) }
.delivered { --tone: var(--success); --tone-soft: var(--success-soft) }
.bounced { --tone: var(--destructive); --tone-soft: var(--destructive-soft) }
.looped { --tone: var(--warning); --tone-soft: var(--warning-soft) }
.missed { --tone: var(--muted-foreground); --tone-soft: var(--secondary) }

.app { display: flex; flex-direction: column; max-width: 110rem; height: max(100dvh, 40rem); margin: auto; padding: 0 1.5rem 1.25rem }
.app:has(.book) { height: auto }
.app main, .screen { display: flex; flex: 1; flex-direction: column; min-height: 0 }
.app::before { content: ""; position: absolute; inset: 0 0 auto; height: 6px; background: var(--airmail) }

.masthead { display: flex; flex-wrap: wrap; align-items: center; gap: 0.5rem 2rem; padding: 1.25rem 0 1rem }
.masthead h1 { display: flex; align-items: center; gap: 0.5rem; margin: 0; font-size: 1.5rem }
.masthead h1 svg { width: 1.6rem; height: 1.6rem; color: var(--primary-text) }

.envelope { display: flex; flex-wrap: wrap; align-items: center; gap: 0.5rem 1.25rem }
.envelope .field { display: flex; flex: 0 1 21rem; align-items: center; gap: 0.6rem }
.envelope .field label { font-weight: 600 }
.envelope .field :is(input, select) { flex: 1; min-width: 0; background-color: var(--card) }

.verdict { margin: 1rem 0 0.75rem; font: 600 1.6rem/1.2 var(--font-heading); overflow-wrap: anywhere }

.answer { display: grid; flex: 1; grid-template-columns: minmax(0, 1fr) 24rem; gap: 1rem; min-height: 0 }

.stage, .lists {
  display: flex;
  flex-direction: column;
  min-height: 0;
  border: 1px solid var(--border);
  border-radius: 12px;
  background: var(--card);
}

.stage { overflow: hidden }
.lists { gap: 0.9rem; padding: 0.9rem 0.6rem; overflow-y: auto }

/* The dock keeps one height, so that the map doesn't jump as its words change. */
.dock { display: flex; flex-direction: column; gap: 0.6rem; height: 11rem; padding: 0.7rem 0.9rem 0; border-top: 1px solid var(--border) }
.caption { flex: 1; min-height: 0; overflow-y: auto }
.dock.short { height: 5.75rem }

/* A preview leaves the map in plain sight, with the link marked on it. */
dialog.preview { display: flex; flex-direction: column; gap: 1rem; width: min(27rem, 100vw); max-width: none }
dialog.preview::backdrop { background: rgb(0 0 0 / 0.1); backdrop-filter: none }
dialog.preview > * { margin-block: 0 }
dialog .scroller { flex: 1; min-height: 0; margin-inline: -0.5rem; padding-inline: 0.5rem; overflow-y: auto }
dialog.preview footer { display: flex; justify-content: end; gap: 0.5rem }

.subject { display: grid; gap: 0.15rem; padding: 0.75rem 1rem; border-radius: 10px; background: var(--secondary); overflow-wrap: anywhere }
.subject strong { color: var(--foreground) }
.subject span { display: flex; align-items: center; gap: 0.4rem; color: var(--destructive) }

dialog.editor { width: min(54rem, 100vw - 2rem); max-width: none }
.form-field { display: grid; grid-template-columns: minmax(0, 1fr); gap: 0.3rem; overflow-wrap: anywhere }

.caption > p { margin: 0 0 0.6rem }
.starters { --gap: 0.4rem; padding: 2px 0 0.6rem }
.starters strong { margin-inline-end: 0.3rem; font-family: var(--font-heading); font-size: 1rem }
.starters button { border-radius: 1rem; background: var(--selected); color: var(--primary-text) }
