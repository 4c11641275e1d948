/* The box is never higher than the window, so the names along its top stay in view. */
.team-grid { max-height: calc(100dvh - var(--look-bars) - 4rem); margin-inline: 0; padding-inline: 0 }
.team-grid :is(th, td) { height: auto; padding: .375rem .5rem; text-align: center; white-space: normal }
.team-grid th:first-child { width: 1%; text-align: start }
th[scope=row] { border-bottom: 1px solid var(--border) }
.axes { display: grid; white-space: nowrap }

/* A long name wraps, or the pinned column would leave a phone no room for the figures. */
.name { display: inline-block; width: max-content; max-width: min(11rem, 30vw); overflow-wrap: anywhere }
th[scope=col] .name { max-width: 6rem }

td { min-width: 3rem; font-variant-numeric: tabular-nums }

.count:not(.zero) {
  background: color-mix(in oklab, var(--primary) calc(10% + var(--share) * 50%), var(--background));
  font-weight: 600;
}

.zero { color: var(--muted-foreground) }
