/* Each part of the page has one section, with all that changes it. A window is narrow up to 44rem
   wide, and short up to 32rem high. An upright one is small up to 40rem high. */
@import "stet/look";
@palette { color: #a85a14; gray: warm }

:root {
  --font-sans: "Iowan Old Style", "Palatino Linotype", Palatino, Georgia, serif;
  --font-heading: var(--font-sans);
  --radius: 12px;
  --paper: #fcf5e2;
  --ink: #43291c;
  --ink-shadow: rgb(from var(--ink) r g b / calc(64 / 255));
  --ink-line: rgb(from var(--ink) r g b / calc(80 / 255));
  --ink-shade: rgb(from var(--ink) r g b / calc(112 / 255));
  --amber: #f09a12;
  --amber-wash: rgb(from var(--amber) r g b / calc(32 / 255));
  --amber-hover: rgb(from var(--amber) r g b / calc(64 / 255));
  --sweet: #5d9c4b;
  --bitter: #9c3a68;
}

/* The page */

html, body { margin: 0; height: 100%; overflow: hidden; background: #c3cc9a; }
p { margin: 0; }

main {
  --diary-width: clamp(12.5rem, 34vw, 18rem);
  --diary-top: max(40dvh, 100dvh - 35rem);
  color: var(--ink);
}

canvas {
  position: fixed; inset: 0; width: 100%; height: 100%;
  touch-action: none; -webkit-user-select: none; user-select: none; cursor: pointer;
}

/* A leaf is a scrap of the book's paper that lies on the picture. */
.leaf {
  background: var(--paper); border-radius: 14px; box-shadow: 0 1px 6px var(--ink-shadow);
  pointer-events: auto;
}

.notice { position: fixed; top: 45%; left: 50%; translate: -50%; padding: 1rem 1.5rem; }
.notice ~ footer { visibility: hidden; }

/* These words take the room of the longest that they can be, as steady.stet explains. */
.steady, .steady > span { display: block; }

main:has(.diary) .steady {
  position: relative;
  &::before {
    content: attr(data-longest); display: block; padding: var(--margins, 0); visibility: hidden;
  }
  > span { position: absolute; inset: 0 0 auto; }
}

/* The header */

/* It's compact, with the instructions put away, except where the rules below give it room. */
main > header {
  position: fixed; top: 0.8rem; left: 0.8rem; padding: 0.2rem 0.7rem;
  h1 {
    margin: 0; color: inherit;
    font-size: 1rem; font-style: italic; font-weight: 600; letter-spacing: 0;
  }
  p { font-size: 0.85rem; line-height: 1.3; }
  button, .instructions, .legend { display: none; }
}

/* A button brings them back, unless they'd crowd a followed giraffe and its card. */
main:not(:has(.thoughts)) > header {
  h1 { display: inline-block; vertical-align: middle; }
  button { display: inline-flex; margin: 0 -0.4rem 0 0.4rem; vertical-align: middle; }
  p { width: 0; min-width: 100%; }
  &.open .instructions { display: block; }
  &.open .legend { display: flex; }
}

/* It has room if the window isn't short, and there's no crown to hide. */
main:not(:has(.diary)) > header {
  @media not (max-height: 32rem) {
    width: min(20rem, 100vw - 1.6rem); padding: 0.5rem 0.9rem 0.6rem;
    h1 { display: block; vertical-align: baseline; font-size: 1.45rem; }
    button { display: none; }
    p { width: auto; min-width: 0; }
    .instructions { display: block; }
    .legend { display: flex; }
  }
}

main:has(.diary) > header {
  z-index: 1;
  p { font-size: 0.75rem; }
  &:not(.open) .keys { display: none; }
}

main:has(.thoughts) > header {
  @media (max-width: 44rem) { display: none; }
}

/* Only someone who's using the keyboard is told about the keys. */
.keys { display: none; max-width: 18.2rem; margin-top: 0.25rem; }
main:has(:focus-visible) .keys { display: block; }

.legend {
  gap: 0.9rem; margin: 0.25rem 0 0; padding: 0;
  list-style: none; font-size: 0.8rem; font-style: italic;
  @media (max-height: 32rem) { margin-bottom: 0.3rem; }
  li { margin: 0; }
  li::before {
    content: ""; display: inline-block; width: 0.8em; height: 0.8em; margin-right: 0.35em;
    border-radius: 80% 0; background: var(--swatch);
  }
  .sweet { --swatch: var(--sweet); }
  .warned { --swatch: var(--amber); }
  .bitter { --swatch: var(--bitter); }
}

/* The footer: the vane, the story and the tools */

main > footer {
  position: fixed; inset: auto 0.8rem 0.8rem;
  display: flex; gap: 0.6rem; align-items: end; justify-content: space-between;
  pointer-events: none;
  @media (max-width: 44rem) { flex-wrap: wrap; gap: 0.4rem; inset: auto 0.4rem 0.4rem; }
  @media (max-height: 32rem) { flex-wrap: nowrap; }
}

main:has(.diary) > footer { position: relative; inset: auto; margin-top: auto; }

.vane {
  display: grid; grid-template-columns: repeat(3, auto); place-items: center;
  justify-content: center; flex: none; min-width: 10.5rem; padding: 0.4rem 0.4rem 0.3rem;
  @media (max-width: 44rem) { min-width: 9rem; }
  > svg { width: 2.7rem; }
  > svg circle { fill: #dcebea; stroke: var(--ink); stroke-width: 1; }
  > svg path { fill: var(--amber); stroke: var(--ink); stroke-linejoin: round; }
  p { grid-column: 1 / -1; font-size: 0.75rem; text-align: center; white-space: nowrap; }
}

/* This is the story's place in the footer. In a narrow window it has a row to itself, unless that's
   also short. */
.telling {
  --margins: 0.5rem 1.2rem; --width: fit-content;
  width: var(--width); font-size: 1.1rem; line-height: 1.3; font-style: italic;
  @media (max-width: 44rem) { --width: 100%; order: -1; font-size: 0.95rem; }
  @media (max-height: 32rem) {
    --margins: 0.3rem 0.6rem; --width: fit-content;
    order: 0; font-size: 0.75rem;
  }
  @media (max-height: 40rem) and (orientation: portrait) {
    main:has(.diary) & { --margins: 0.3rem 0.6rem; font-size: 0.75rem; }
  }

  /* A short line lies at the foot of the room that's kept for a long one. */
  main:has(.diary) & .steady > span { inset: auto 0 0; }
}

.story {
  display: block; width: var(--width); margin-inline: auto; padding: var(--margins);
  text-align: center; text-wrap: balance; pointer-events: none;
  @media (prefers-reduced-motion: no-preference) { animation: turn-page 0.5s; }
}

@keyframes turn-page { from { color: transparent; } }

.tools {
  display: flex; padding: 0.3rem;
  [aria-pressed=true] { background: var(--amber); }
  @media (max-width: 44rem) {
    button { min-width: 0; max-width: 2.3rem; }
  }
}

/* What the two cards share */

.thoughts h2, .diary h2 { margin: 0; font-size: 1.3rem; font-style: italic; }
.thoughts button, .diary .close { position: absolute; top: 0.4rem; right: 0.4rem; }
.facts { font-size: 0.75rem; line-height: 1.3; color: #75573f; }

/* A giraffe's card */

.thoughts {
  position: fixed; top: 0.8rem; right: 0.8rem; width: 18rem; padding: 0.5rem 0.9rem 0.7rem;
  > svg {
    display: block; width: 100%; margin: 0.4rem 0 0.2rem; border-bottom: 1px solid var(--ink-line);
  }
  rect { fill: var(--sweet); }
  rect.poor { fill: var(--bitter); }
  line { stroke: var(--ink); stroke-dasharray: 4 3; }
  .verdict { margin-top: 0.3rem; font-size: 0.875rem; font-style: italic; }

  /* The giraffe is in the middle of the window, so in a small one this keeps above or beside it. */
  @media (max-height: 40rem) and (orientation: portrait) {
    top: 0.4rem;
    h2 { font-size: 1.1rem; }
    > svg { height: 2rem; }
  }
  @media (max-height: 32rem) and (orientation: landscape) {
    top: 0.4rem; right: 0.4rem; width: clamp(11rem, 50vw - 8rem, 18rem);
  }

  /* With a line more, about trees that have gone, it still reaches no lower. */
  @media (max-height: 50rem) and (orientation: portrait) {
    &:has(.gone) { padding-block: 0.25rem 0.35rem; }
    &:has(.gone) > svg { height: 2rem; margin-block: 0.1rem; }
  }
}

/* A tree's diary */

/* Its card takes the room that the footer leaves, beside the tree or under it, and scrolls. */
main:has(.diary) {
  position: fixed; inset: 0; display: flex; flex-direction: column; gap: 0.4rem; padding: 0.8rem;
  @media (max-width: 44rem) { padding: 0.4rem; }
  @media (orientation: portrait) { padding-top: var(--diary-top); }
}

/* The camera fits the tree into this. */
.clearing {
  position: fixed; inset: 4rem calc(var(--diary-width) + 1.4rem) 6.5rem 4.2rem;
  pointer-events: none;
  @media (max-height: 32rem) { bottom: 3rem; }
  @media (orientation: portrait) { right: 0.4rem; bottom: calc(100dvh - var(--diary-top)); }

  /* With so little room, the card hides the foot of the trunk. */
  @media (max-height: 40rem) and (orientation: portrait) { margin-bottom: -1.8rem; }
}

.diary {
  position: relative; align-self: end; width: var(--diary-width); min-height: 0;
  padding: 0.5rem 0.7rem; overflow-y: auto; overflow-anchor: none;

  /* A scroll bar that came with a new warning would push the buttons aside, so its room is kept. */
  scrollbar-gutter: stable; scrollbar-width: thin; scrollbar-color: var(--ink-line) transparent;

  /* A shade at its foot says that there's more. At the end, paper that scrolls with it hides it. */
  background:
    linear-gradient(var(--paper) 0 0) bottom / 100% 1.2rem no-repeat local,
    radial-gradient(farthest-side at bottom in srgb, var(--ink-shade), transparent)
      bottom / 100% 1.2rem no-repeat,
    var(--paper);

  @media (orientation: portrait) { align-self: center; width: min(100%, 26rem); }

  table { margin-top: 0.3rem; font-size: 0.85rem; }
  :is(th, td) { height: auto; padding: 0.1rem 0; background: none; color: inherit; }
  :is(th, td):nth-child(2) { text-indent: -1em; }
  :is(th, td):last-child { width: 3.1rem; min-width: 0; padding: 0; text-align: right; }
  .swatch {
    display: inline-block; width: 0.9em; height: 0.6em; margin-right: 0.3em;
    border: 1px solid var(--ink);
  }

  /* A call's button is no taller than its row, and has room for "Coming" in the narrowest card. */
  .call {
    display: inline-block; width: 2.8rem; min-width: 0; min-height: 0; padding: 0;
    border: 1px solid var(--ink-line); border-radius: 0.7rem; background: var(--amber-wash);
    font-size: 0.7rem; line-height: 1.2rem; text-align: center; vertical-align: middle;
    outline-offset: -2px;
    &:hover { background: var(--amber-hover); }
    &.coming { background: var(--amber); font-style: italic; }
  }

  h3 { margin: 0.5rem 0 0.1rem; font-size: 0.95rem; font-style: italic; }
  ol { margin: 0; padding: 0; list-style: none; }
  li { margin: 0.25rem 0 0; }
  li button {
    display: block; width: 100%; padding: 0.2rem 0.5rem;
    border-left: 3px solid var(--amber); border-radius: 4px; background: var(--amber-wash);
    font-size: 0.85rem; line-height: 1.3; text-align: left;
    &:hover { background: var(--amber-hover); }
  }
}

.heights {
  position: fixed; inset: 0; width: 100%; height: 100%; pointer-events: none; user-select: none;
  path, polygon { stroke: var(--ink); stroke-width: 0.75; }
  text {
    font-size: 12px; font-style: italic; text-anchor: end; dominant-baseline: central;
    fill: var(--ink); stroke: var(--paper); stroke-width: 3; stroke-linejoin: round;
    paint-order: stroke;
  }
}
