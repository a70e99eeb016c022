.welcome { min-height: 100dvh; align-content: center }
.hero { align-items: center; gap: 3rem; padding-bottom: 2.5rem }
h1 { font-size: clamp(1.9rem, 4vw, 2.8rem); color: var(--primary) }
.lead { font-size: 1.1rem; color: var(--muted-foreground) }
.hero :global(.sign-in) { margin-inline: 0; max-width: none }
.sample { --trips: infinite; --card: var(--background) }

.how-to-play { display: grid; grid-template-columns: repeat(auto-fit, minmax(13rem, 1fr)); gap: 1.5rem; padding: 0; list-style: none; counter-reset: step }
.how-to-play li { margin: 0; counter-increment: step }
.how-to-play li h3::before { content: counter(step) " "; color: var(--primary) }
.kinds { margin-top: 1.5rem }
.how-to-play p { margin-top: .35rem; color: var(--muted-foreground) }
