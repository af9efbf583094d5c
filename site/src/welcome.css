main {
  display: grid;
  gap: 1.75rem 4rem;
  align-content: center;
  min-height: 100dvh;
  max-width: 68rem;
  margin-inline: auto;
  padding: 2rem 1.25rem;
}
h1 { font-size: clamp(2rem, 5vw, 3.1rem); line-height: 1.05; letter-spacing: -.03em }
.pitch p { margin-top: 1rem; font-size: 1.1rem; color: var(--muted-foreground) }
svg { width: 100%; height: auto; border-radius: 1rem }
ul {
  display: grid;
  grid-template-columns: repeat(auto-fit, minmax(10rem, 1fr));
  gap: 1.25rem;
  padding: 0;
  list-style: none;
}
li { margin: 0; color: var(--muted-foreground) }
strong { display: block; color: var(--foreground) }

@media (min-width: 56rem) {
  main { grid-template-columns: minmax(0, 1fr) 23rem }
  .way-in { grid-area: 1 / 2 / 3; align-self: center }
}
