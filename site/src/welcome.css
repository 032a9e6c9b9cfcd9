.welcome { display: grid; grid-template-columns: repeat(auto-fit, minmax(min(100%, 24rem), 1fr)); min-height: 100dvh }
.pitch { display: grid; align-content: center; gap: 2rem; padding: clamp(1.5rem, 6vw, 5rem); background: var(--livery); color: white }
.name { display: flex; align-items: center; gap: .5rem; font-size: 1.1rem; font-weight: 600; color: var(--stripe) }
h1 { max-width: 16ch; font-size: clamp(1.75rem, 4vw, 3rem); line-height: 1.1; color: inherit }
.entry { display: grid; align-content: center; padding: 2rem 1rem }

/* The steps are drawn as stops along a line. */
ol { margin: 0; padding: 0 .5rem; list-style: none }
li { position: relative; margin: 0; padding: 0 1.5rem 1.5rem; border-inline-start: 3px solid var(--stripe) }
li:last-child { padding-bottom: 0; border-color: transparent }
li::before { content: ""; position: absolute; inset-inline-start: -11px; width: 19px; height: 19px; border: 3px solid var(--stripe); border-radius: 50%; background: var(--livery) }
b { display: block; font-size: 1.05rem; line-height: 1.2 }
