/* The buttons get a strip above the picture, where they can't cover a caption. */
.plane { position: relative; overflow: hidden; padding-top: 3.25rem; border-radius: 0.9rem; background: var(--night) }

/* Forced colors would replace the night sky, but not the pale labels that are drawn on it. */
.plane { forced-color-adjust: none }

/* The picture only moves sideways, so a finger that goes up or down still scrolls the page. */
svg { display: block; width: 100%; user-select: none; touch-action: pan-y; cursor: grab }
svg.offering { cursor: pointer }

/* When the picture is scrolled into view, the strip comes with it. */
svg { scroll-margin-block: 4rem 0.75rem }

/* Only Tab gives this the focus, so that the arrows still step after a click on the picture. */
.keys { position: absolute; inset: 0; border-radius: inherit; pointer-events: none }
.keys:focus-visible { outline: 3px solid var(--chalk); outline-offset: -6px }
.sight { stroke: var(--chalk); stroke-width: 2 }

/* The buttons sit in this box's bottom corner, which is the end of the strip. */
.zoom { position: absolute; inset: 3.25rem 0 auto }
.zoom :global(button) { border: 1px solid #3d4280; background: var(--night); color: var(--chalk) }
.zoom :global(button:hover) { border-color: var(--chalk) }
