@import "stet/look";
@palette { color: #a85a14; gray: warm }

:root {
  --font-sans: "Iowan Old Style", "Palatino Linotype", Palatino, Georgia, serif;
  --font-heading: var(--font-sans);
  --radius: 12px;
  --ink: #43291c;
  --paper: #fcf5e2;
  --amber: #f09a12;
}

html, body { margin: 0; height: 100%; overflow: hidden; background: #c3cc9a; }
main { color: var(--ink); }
p { margin: 0; }
canvas { position: fixed; inset: 0; width: 100%; height: 100%; touch-action: none; -webkit-user-select: none; user-select: none; cursor: pointer; }

/* A leaf is a scrap of the book's paper that lies on the picture. */
.leaf { background: var(--paper); border-radius: 14px; box-shadow: 0 1px 6px #43291c40; pointer-events: auto; }
.notice { position: fixed; top: 45%; left: 50%; translate: -50%; padding: 1rem 1.5rem; }
.notice ~ footer { visibility: hidden; }

main > header { position: fixed; top: 0.8rem; left: 0.8rem; width: min(20rem, 100vw - 1.6rem); padding: 0.5rem 0.9rem 0.6rem; }
h1 { margin: 0; font-size: 1.45rem; font-style: italic; font-weight: 600; letter-spacing: 0; color: inherit; }
main > header p { font-size: 0.85rem; line-height: 1.3; }
main > header button { display: none; }
.keys { display: none; max-width: 18.2rem; margin-top: 0.25rem; }
main:has(:focus-visible) .keys { display: block; }

.legend { display: flex; gap: 0.9rem; margin: 0.25rem 0 0; padding: 0; list-style: none; font-size: 0.8rem; font-style: italic; }
.legend li { margin: 0; }
.legend li::before { content: ""; display: inline-block; width: 0.8em; height: 0.8em; margin-right: 0.35em; border-radius: 80% 0; background: var(--swatch); }
.sweet { --swatch: #5d9c4b; }
.warned { --swatch: var(--amber); }
.bitter { --swatch: #9c3a68; }

main > footer { position: fixed; inset: auto 0.8rem 0.8rem; display: flex; gap: 0.6rem; align-items: end; justify-content: space-between; pointer-events: none; }

.vane { display: grid; grid-template-columns: repeat(3, auto); place-items: center; justify-content: center; flex: none; min-width: 10.5rem; padding: 0.4rem 0.4rem 0.3rem; }
.vane > svg { width: 2.7rem; }
.vane > svg circle { fill: #dcebea; stroke: var(--ink); stroke-width: 1; }
.vane > svg path { fill: var(--amber); stroke: var(--ink); stroke-linejoin: round; }
.vane p { grid-column: 1 / -1; font-size: 0.75rem; text-align: center; white-space: nowrap; }

.telling { --margins: 0.5rem 1.2rem; width: fit-content; font-size: 1.1rem; line-height: 1.3; font-style: italic; }
.story { width: inherit; padding: var(--margins); text-align: center; text-wrap: balance; pointer-events: none; }
@media (prefers-reduced-motion: no-preference) { .story { animation: turn-page 0.5s; } }
@keyframes turn-page { from { color: transparent; } }

.tools { display: flex; padding: 0.3rem; }
.tools [aria-pressed=true] { background: var(--amber); }

.thoughts { position: fixed; top: 0.8rem; right: 0.8rem; width: 18rem; padding: 0.5rem 0.9rem 0.7rem; }
.thoughts h2, .diary h2 { margin: 0; font-size: 1.3rem; font-style: italic; }
.thoughts button, .diary .close { position: absolute; top: 0.4rem; right: 0.4rem; }
.thoughts > svg { display: block; width: 100%; margin: 0.4rem 0 0.2rem; border-bottom: 1px solid #43291c50; }
.thoughts rect { fill: #5d9c4b; }
.thoughts rect.poor { fill: #9c3a68; }
.thoughts line { stroke: var(--ink); stroke-dasharray: 4 3; }
.facts { font-size: 0.75rem; line-height: 1.3; color: #75573f; }
.verdict { margin-top: 0.3rem; font-size: 0.875rem; font-style: italic; }

@media (max-width: 44rem) {
  main > footer { flex-wrap: wrap; gap: 0.4rem; inset: auto 0.4rem 0.4rem; }
  .telling { order: -1; width: 100%; font-size: 0.95rem; }
  .vane { min-width: 9rem; }
  .tools button { min-width: 0; max-width: 2.3rem; }
  main:has(.thoughts) > header { display: none; }
}

@media (max-height: 32rem) {
  main > header { width: auto; padding: 0.2rem 0.7rem; }
  h1 { font-size: 1rem; }
  main > header p, .legend { display: none; }

  /* A button brings those back. They'd crowd a followed giraffe and its card, so then it goes too. */
  main:not(:has(.thoughts)) > header {
    h1 { display: inline-block; vertical-align: middle; }
    button { display: inline-flex; margin: 0 -0.4rem 0 0.4rem; vertical-align: middle; }
    p { width: 0; min-width: 100%; }
    &.open p:not(.keys) { display: block; }
    &.open .legend { display: flex; margin-bottom: 0.3rem; }
  }

  main > footer { flex-wrap: nowrap; }
  .telling { order: 0; width: fit-content; --margins: 0.3rem 0.6rem; font-size: 0.75rem; }
}

/* A followed giraffe is in the middle of the window, so in a small one its card keeps above or beside it. */
@media (max-height: 40rem) and (orientation: portrait) {
  .thoughts { top: 0.4rem; }
  .thoughts h2 { font-size: 1.1rem; }
  .thoughts > svg { height: 2rem; }
}

/* With a line more, about trees that have gone, it still reaches no lower. */
@media (max-height: 50rem) and (orientation: portrait) {
  .thoughts:has(.gone) { padding-block: 0.25rem 0.35rem; }
  .thoughts:has(.gone) > svg { height: 2rem; margin-block: 0.1rem; }
}

@media (max-height: 32rem) and (orientation: landscape) {
  .thoughts { top: 0.4rem; right: 0.4rem; width: clamp(11rem, 50vw - 8rem, 18rem); }
}

/* An open diary takes the room that the footer leaves, and scrolls. The camera fits its tree into the clearing. */
main { --diary-width: clamp(12.5rem, 34vw, 18rem); --diary-top: max(40dvh, 100dvh - 35rem); }
.clearing { position: fixed; inset: 4rem calc(var(--diary-width) + 1.4rem) 6.5rem 4.2rem; pointer-events: none; }

main:has(.diary) {
  position: fixed; inset: 0; display: flex; flex-direction: column; gap: 0.4rem; padding: 0.8rem;
  > footer { position: relative; inset: auto; margin-top: auto; }
  @media (max-width: 44rem) { padding: 0.4rem; }
}

/* Nothing may move a Call button from under a finger. So words that change take the room of the longest that they can be, and lie over it. */
main:has(.diary) [data-longest] {
  position: relative; display: block;
  &::before { content: attr(data-longest); display: block; padding: var(--margins, 0); visibility: hidden; }
  > * { position: absolute; inset: 0 0 auto; }
  > .story { inset: auto 0 0; margin-inline: auto; }
}

/* The instructions would hide the crown, so they wait behind their button, as in a short window. */
main:has(.diary) > header {
  z-index: 1; width: auto; padding: 0.2rem 0.7rem;
  h1 { display: inline-block; vertical-align: middle; font-size: 1rem; }
  button { display: inline-flex; margin: 0 -0.4rem 0 0.4rem; vertical-align: middle; }
  p { width: 0; min-width: 100%; font-size: 0.75rem; }
  &:not(.open) :is(p, .legend) { display: none; }
}

/* It keeps room for a scroll bar, since one that came with a new warning would push the buttons aside. */
.diary { position: relative; align-self: end; width: var(--diary-width); min-height: 0; padding: 0.5rem 0.7rem; overflow-y: auto; overflow-anchor: none; scrollbar-gutter: stable; scrollbar-width: thin; scrollbar-color: #43291c50 transparent; }
/* A shade at its foot says that there's more. The paper that scrolls with it hides that at the end. */
.diary { background: linear-gradient(var(--paper) 0 0) bottom / 100% 1.2rem no-repeat local, radial-gradient(farthest-side at bottom, #43291c70, transparent) bottom / 100% 1.2rem no-repeat, var(--paper); }
.diary h3 { margin: 0.5rem 0 0.1rem; font-size: 0.95rem; font-style: italic; }
.diary table { margin-top: 0.3rem; font-size: 0.85rem; }
.diary :is(th, td) { height: auto; padding: 0.1rem 0; background: none; color: inherit; }
.swatch { display: inline-block; width: 0.9em; height: 0.6em; margin-right: 0.3em; border: 1px solid var(--ink); }
/* A call's button is no taller than its row, and has room for "Coming" even in the narrowest card. */
.diary :is(th, td):last-child { width: 3.1rem; min-width: 0; padding: 0; text-align: right; }
.diary :is(th, td):nth-child(2) { text-indent: -1em; }
.diary .call { display: inline-block; width: 2.8rem; min-width: 0; min-height: 0; padding: 0; border: 1px solid #43291c50; border-radius: 0.7rem; background: #f09a1220; font-size: 0.7rem; line-height: 1.2rem; text-align: center; vertical-align: middle; outline-offset: -2px; }
.diary .call:hover { background: #f09a1240; }
.diary .call.coming { background: var(--amber); font-style: italic; }
.diary ol { margin: 0; padding: 0; list-style: none; }
.diary li { margin: 0.25rem 0 0; }
.diary li button { display: block; width: 100%; padding: 0.2rem 0.5rem; border-left: 3px solid var(--amber); border-radius: 4px; background: #f09a1220; font-size: 0.85rem; line-height: 1.3; text-align: left; }
.diary li button:hover { background: #f09a1240; }

.heights { position: fixed; inset: 0; width: 100%; height: 100%; pointer-events: none; user-select: none; }
.heights :is(path, polygon) { stroke: var(--ink); stroke-width: 0.75; }
.heights text { font-size: 12px; font-style: italic; text-anchor: end; dominant-baseline: central; fill: var(--ink); stroke: var(--paper); stroke-width: 3; stroke-linejoin: round; paint-order: stroke; }

@media (max-height: 32rem) {
  .clearing { bottom: 3rem; }
}

@media (orientation: portrait) {
  .clearing { right: 0.4rem; bottom: calc(100dvh - var(--diary-top)); }
  main:has(.diary) { padding-top: var(--diary-top); }
  .diary { align-self: center; width: min(100%, 26rem); }
}

/* With so little room, the card hides the foot of the trunk. */
@media (max-height: 40rem) and (orientation: portrait) {
  .clearing { margin-bottom: -1.8rem; }
  main:has(.diary) .telling { --margins: 0.3rem 0.6rem; font-size: 0.75rem; }
}
