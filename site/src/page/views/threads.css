.threads { display: none; pointer-events: none }

@supports (anchor-name: --any) {
  @media (width >= 60rem) {
    .threads { display: block }
  }
}

.thread > div { position: absolute }
.asked > :global(div) { left: anchor(--email-column right); right: anchor(--checklist left) }
.told > :global(div) { left: anchor(--checklist right); right: anchor(--reply-column left) }

/* The ends differ by half a pixel, so that a level thread still has some height. */
.falling { top: calc(anchor(var(--from) top) + 12px); bottom: calc(anchor(var(--to) top) - 12.5px) }
.rising { top: calc(anchor(var(--to) top) + 12px); bottom: calc(anchor(var(--from) top) - 12.5px) }

svg { position: absolute; width: 100%; height: 100%; overflow: visible }

path {
  fill: none;
  stroke: var(--ink);
  stroke-width: 2;
  stroke-linecap: round;
  vector-effect: non-scaling-stroke;
  transition: stroke 0.3s;
}
.tone-deferred path { stroke-dasharray: 6 5 }
.tone-open path { stroke-dasharray: 0.5 5 }
