.brand { font: 700 1.0625rem var(--font-heading) }
.own-name { max-width: 10rem; overflow: hidden; text-overflow: ellipsis }
nav a { position: relative }

.nav-count {
  position: absolute;
  inset: -.125rem -.25rem auto auto;
  min-width: 1rem;
  padding-inline: .25rem;
  border-radius: 1rem;
  background: var(--primary);
  color: var(--primary-foreground);
  font: 700 .6875rem/1rem var(--font-sans);
  text-align: center;
}

/* A manager's six links need most of a tablet's bar. */
@media (width < 69rem) {
  .own-name { display: none }
}

@media (40rem < width < 60rem) {
  .brand span { display: none }
}

@media (width < 48rem) {
  .nav-count { inset: .125rem auto auto 58% }
}
