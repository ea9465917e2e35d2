@import "stet/look";
@palette { color: #b8492c; gray: warm }

:root { --font-heading: "Iowan Old Style", Palatino, Georgia, serif; --radius: 0.7rem; }
html, body { margin: 0; height: 100%; overflow: hidden; background: #79aee6; }
canvas { position: fixed; inset: 0; width: 100%; height: 100%; touch-action: none; cursor: crosshair; }

/* The cursor that's drawn on the canvas shows its focus. */
canvas:focus-visible { outline: none; }

main > header, main > footer {
  position: fixed;
  color: #3b2a22;
  background: rgb(255 248 234 / 0.9);
  border-radius: 0.9rem;
  box-shadow: 0 2px 14px rgb(20 30 60 / 0.2);
}

/* The pointer passes through the words, so that the slope can be drawn behind them. */
main > header { top: 1rem; left: 1rem; width: min(23rem, 100vw - 2rem); padding: 0.8rem 1.1rem; pointer-events: none; }
h1 { margin: 0 0 0.2rem; font-size: 1.5rem; color: #a23e24; }
.caption { margin: 0; min-height: 2lh; }

.ledger { display: flex; justify-content: space-between; gap: 0.5rem; margin: 0.5rem 0 0; padding-top: 0.5rem; border-top: 1px solid #dcc9ab; }
.ledger div { display: flex; flex-direction: column-reverse; gap: 0; }
.ledger dt { font-size: 0.72rem; color: #6f5a4b; }
.ledger dd { margin: 0; font: 600 1.15rem var(--font-heading); font-variant-numeric: lining-nums tabular-nums; }

main > footer { --gap: 0.2rem; bottom: 0.8rem; left: 50%; translate: -50%; width: max-content; max-width: 100vw; padding: 0.3rem; justify-content: center; }
.choices { display: flex; gap: 0.2rem; padding-right: 0.3rem; border-right: 1px solid #dcc9ab; }
.choices button { padding-inline: 0.6rem; }
main > footer [aria-pressed="true"] { color: white; background: #b8492c; }
.toasts { --toasts-inset: auto 1rem 4.2rem auto; }

/* In a narrow window the choices have a row of their own. */
@media (max-width: 540px) {
  main > footer:has(.choices) { display: grid; grid-template-columns: repeat(7, auto); }
  .choices { grid-column: 1 / -1; padding: 0 0 0.2rem; border-right: none; border-bottom: 1px solid #dcc9ab; }
  .choices button { flex: 1; }
  main:has(.choices) .toasts { --toasts-inset: auto 1rem 7rem auto; }
}

@media (max-height: 480px) {
  main > header { top: 0.5rem; left: 0.5rem; width: 19rem; padding: 0.4rem 0.7rem; font-size: 0.75rem; }
  main > footer { bottom: 0.2rem; padding: 0; }
  h1, .ledger dd { font-size: 0.95rem; }
  .ledger { margin-top: 0.2rem; padding-top: 0.2rem; }
  .ledger dt { font-size: 0.65rem; }
}
