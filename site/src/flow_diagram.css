/* Only the ribbons stretch, so the labels stay readable on a phone. */
.diagram {
  --labels: clamp(6rem, 14vw, 11rem);
  display: grid;
  grid-template-columns: var(--labels) minmax(0, 1fr) var(--labels);
  gap: .25rem 2px;
  direction: ltr;
}

figcaption {
  display: grid;
  grid-column: 1 / -1;
  grid-template-columns: subgrid;
  color: var(--muted-foreground);
  font-size: .75rem;
  font-weight: 600;
  letter-spacing: .05em;
  text-transform: uppercase;
}

figcaption :first-child { text-align: right }
figcaption :last-child { grid-column: 3 }

svg { width: 100% }
path { fill: var(--team); opacity: .45; transition: opacity .15s }
svg:has(.lit) path:not(.lit) { opacity: .08 }
path.lit, path:hover { opacity: .8 }

.bars { position: relative }

.bars button {
  position: absolute;
  display: flex;
  flex-direction: column;
  justify-content: center;
  align-items: stretch;
  gap: 0;
  width: 100%;
  min-height: 0;
  padding: 0 .5rem;
  border-radius: 0;
  line-height: 1.25;
}

.helper button { padding-left: 0; border-right: .625rem solid var(--team); text-align: right }
.helped button { padding-right: 0; border-left: .625rem solid var(--team); text-align: left }
.bars button:hover, .bars button[aria-pressed=true] { background: var(--team-paper) }

.bars b {
  flex: none;
  overflow: hidden;
  color: var(--team-ink);
  text-overflow: ellipsis;
  white-space: nowrap;
}

.bars small { color: var(--muted-foreground); white-space: nowrap }

@media (width < 48rem) {
  .bars b, .bars small { font-size: .75rem }
}
