.welcome {
  display: grid;
  grid-template-columns: repeat(auto-fit, minmax(min(20rem, 100%), 1fr));
  align-content: center;
  align-items: center;
  gap: 2rem 4rem;
  max-width: 60rem;
  min-height: 100dvh;
  margin-inline: auto;
  padding: 1.5rem;
}

.emblem { width: 3rem; height: 3rem; color: var(--primary-text) }
.title { font: 700 clamp(1.875rem, 4vw, 2.5rem)/1.1 var(--font-heading) }
.pitch { font-size: 1.125rem }
path { fill: none; stroke: var(--team); opacity: .55 }
.waiting { padding-top: 15dvh; text-align: center }
.waiting .emblem { margin-inline: auto }
