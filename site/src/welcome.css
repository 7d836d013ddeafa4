.welcome {
  display: flex;
  flex-wrap: wrap;
  align-items: center;
  place-content: center;
  gap: 2rem 6rem;
  min-height: 100dvh;
  padding: 2rem 1.25rem;
  background:
    radial-gradient(60rem 40rem at 0 0, color-mix(in srgb, var(--primary) 20%, transparent), transparent),
    radial-gradient(50rem 35rem at 100% 100%, color-mix(in srgb, var(--gold) 22%, transparent), transparent);
}
.welcome :global(.sign-in) { margin: 0 }
.pitch { max-width: 26rem; font-size: 1rem }
.name { display: flex; align-items: center; gap: 0.5rem; color: var(--primary-text); font-weight: 650 }
h1 { font-size: clamp(2rem, 5vw, 3.25rem); line-height: 1.05 }

.tip { display: flex; gap: 0.625rem; color: var(--muted-foreground) }
.tip :global(svg) { flex: none; margin-top: 0.15rem; color: var(--primary-text) }
