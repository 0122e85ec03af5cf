@import "stet/look";
@import "./styles/plate.css";
@import "./styles/timeline.css";

/* Leaf green on warm paper, with the serif of an old flora for headings and botanical names. */
@palette { color: #3f6b45; gray: warm }

:root {
  --font-heading: "Iowan Old Style", "Palatino Linotype", Palatino, Charter, Georgia, "Liberation Serif", serif;
  --paper: light-dark(#f8f3e6, #e4ddca);
  --visit: light-dark(#3f7fb5, #74aede);
}

h1 { font-size: 2.1rem; font-weight: 500; letter-spacing: -0.01em; overflow-wrap: anywhere }
h2 { font-family: var(--font-heading); font-size: 1.35rem; font-weight: 600; letter-spacing: 0 }
h2 .badge { font-family: var(--font-sans); vertical-align: middle }
main section { border-top: 0; padding-top: 0 }

.brand {
  font-family: var(--font-heading);
  font-size: clamp(0.9rem, 3.6vw, 1.1rem);
  line-height: 1.15;
}
.my-name { max-width: 10rem; overflow: hidden; text-overflow: ellipsis }

/* On a tablet the links need the whole bar. On a phone they move to the bottom. */
@media (48rem <= width < 68rem) {
  .brand-name, .my-name { display: none }
}

.latin { font-family: var(--font-heading); font-style: italic }
a.latin { font-size: 1.15rem; color: var(--foreground); text-decoration: none }
a.latin:hover { text-decoration: underline }
.prose { white-space: pre-line; overflow-wrap: anywhere }
.badge.claimed {
  color: light-dark(#24567f, #a9d0f0);
  background: color-mix(in srgb, var(--visit) 18%, transparent);
}
.verdict {
  padding: 0.75rem 1.25rem;
  border-radius: var(--radius);
  background: var(--muted);
  font-weight: 500;
}
.outlook-alone, .outlook-with_others, .outlook-complete {
  background: color-mix(in srgb, var(--primary) 12%, transparent);
}
.outlook-needs_second { background: color-mix(in srgb, #d9a13b 18%, transparent) }
.gap, .no-room { color: light-dark(#85590b, #e6bd72) }
.no-room { font-weight: 600 }
.verdict .no-room { margin-inline-start: auto }
.search { flex: 0 1 17rem }
.offer { max-width: 60rem }
.short-form { max-width: 30rem }
.week-fields {
  display: grid;
  grid-template-columns: repeat(auto-fit, minmax(10rem, 1fr));
  gap: 0.75rem;
}
.week-fields label { color: var(--muted-foreground) }
.week-fields select { color: var(--foreground) }
legend { font-weight: 600 }
.revision { display: flex; flex-wrap: wrap; align-items: start; gap: 2.5rem }
.revision > form { flex: 1 1 25rem }
.revision > div { flex: 99 1 22rem; min-width: 0 }
.outcome { margin: 0; padding-bottom: 0.5rem; font-weight: 600 }
.visits form { flex: 1 }

.welcome {
  display: flex;
  flex-wrap: wrap;
  align-items: center;
  align-content: center;
  gap: 2rem 3rem;
  max-width: 68rem;
  min-height: 100dvh;
  margin-inline: auto;
  padding: 1.25rem;
}
.welcome .framed { flex: 1 1 26rem; gap: 0.6rem; padding-block: 3rem }
.welcome .framed p { max-width: 27rem; font-size: 1rem }
.sign-in { width: 100%; max-width: 24rem; margin-inline: auto }
.signed-out { visibility: hidden }
.sign-in-again { width: 26rem; border: 0; background: none; box-shadow: none }
.sign-in-again[open] { display: grid; gap: 1rem }
.sign-in-again > .row { order: -1 }
.sign-in-again::backdrop { background: var(--background) }

.plan > li { flex-wrap: wrap; align-items: baseline; gap: 0.25rem 1.5rem }
.plan .weeks { flex: 0 0 14rem }
.plan .tasks { flex: 1 1 16rem; display: grid; gap: 0.25rem; overflow-wrap: anywhere }
.plan .tasks p { margin: 0 }
