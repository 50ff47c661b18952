@import "stet/look";

/* Ink and paper. Color is kept for what a post's status means. */
@palette { color: #5b3fa8; gray: warm; buttons: ink }

:root {
  --font-heading: "Iowan Old Style", Charter, Georgia, "Liberation Serif", serif;
  --primary-soft: color-mix(in srgb, var(--primary-text) 13%, var(--card));
  --radius: 0.6rem;
}

h1 { font-size: 2rem; letter-spacing: -0.01em }
h2 { font-size: 1.25rem }
h1, h2, h3 { overflow-wrap: anywhere }
.shell > header { padding-inline: clamp(1rem, 2vw, 1.5rem) }
form:has(> .composer) { max-width: none }
.brand { font-family: var(--font-heading); font-size: 1.15rem; line-height: 1.05 }

/* Each phase of a post has a color, and a soft one to go behind it. */
.objected { --phase: var(--destructive); --phase-soft: var(--destructive-soft) }
.needs_yes { --phase: var(--primary-text); --phase-soft: var(--primary-soft) }
.counting_down { --phase: var(--warning); --phase-soft: var(--warning-soft) }
.cleared { --phase: var(--success); --phase-soft: var(--success-soft) }
.draft, .published, .withdrawn { --phase: var(--muted-foreground); --phase-soft: var(--secondary) }
.badge.phase { color: var(--phase); background: var(--phase-soft) }

.actions { margin-top: 0.4rem }
.actions :is(button, .button):not(.primary, .ghost, .danger, :hover) { background: var(--card); box-shadow: 0 0 0 1px var(--border) }
.typed { white-space: pre-wrap; overflow-wrap: anywhere }
.late { display: flex; align-items: center; gap: 0.35rem; color: var(--destructive) }

/* Signing in */
.welcome {
  display: flex; flex-wrap: wrap; align-content: center; align-items: center; justify-content: center;
  gap: 2.5rem 6rem; min-height: 100dvh; padding: 2rem 1.5rem;
  background: radial-gradient(70rem 40rem at 10% 0%, var(--primary-soft), var(--background));
}
.pitch { max-width: 28rem; font-size: 1.05rem }
.pitch h1 { font-size: clamp(2.4rem, 6vw, 3.6rem); line-height: 1.05 }
.pitch em { display: block; color: var(--primary-text); font-weight: 400 }
.pitch p { color: var(--muted-foreground) }
.pitch ul { display: grid; gap: 0.75rem; margin: 0.5rem 0 0; padding: 0 }
.pitch li { display: flex; align-items: center; gap: 0.75rem }
.pitch svg { flex: none; color: var(--primary-text) }
.sign-in { width: 100%; max-width: 24rem }
.signed-out { visibility: hidden }
.sign-in-again { width: 26rem; border: 0; background: none; box-shadow: none }
.sign-in-again[open] { display: grid; gap: 1rem }
.sign-in-again > .row { order: -1 }
.sign-in-again::backdrop { background: var(--background) }
