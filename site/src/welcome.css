.welcome {
  display: flex;
  flex-wrap: wrap;
  gap: 2rem 4rem;
  align-items: center;
  align-content: center;
  min-height: 100dvh;
  max-width: 66rem;
  margin-inline: auto;
  padding: 2rem 1.25rem;
}

.pitch { flex: 1 1 22rem; --gap: 1.25rem }
.name { color: var(--primary-text); font-weight: 600 }
h1 { font-size: clamp(1.9rem, 4.5vw, 3rem); line-height: 1.1 }
ol { display: grid; gap: 0.6rem; padding-inline-start: 1.4rem; font-size: 1.05rem }
li::marker { color: var(--primary-text); font-weight: 600 }
