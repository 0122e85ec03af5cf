/* A timeline's rows share its columns, so that their tracks line up under the months. */
.timeline { display: grid; grid-template-columns: minmax(0, 1fr); gap: 0 1.5rem }
.timeline.labeled { grid-template-columns: minmax(12rem, 19rem) minmax(0, 1fr) }
.timeline-row {
  display: grid;
  grid-column: 1 / -1;
  grid-template-columns: subgrid;
  row-gap: 0;
  border-top: 1px solid var(--border);
}
/* A long list draws only the rows in view, which it can't do as part of a grid. These columns don't
   depend on what's in them, so each row can have its own. */
.long-list { grid-column: 1 / -1 }
.long-list, .long-list > .timeline-row { grid-template-columns: inherit; column-gap: inherit }
.row-label {
  display: grid;
  gap: 0.15rem;
  align-content: center;
  justify-items: start;
  padding-block: 0.75rem;
  overflow-wrap: anywhere;
}
.row-label > button { margin-top: 0.35rem }

.axis {
  position: relative;
  grid-column: -2;
  height: 1.5rem;
  font-size: 0.75rem;
  color: var(--muted-foreground);
}
.labeled > .axis { position: sticky; top: 3.25rem; z-index: 1; background: var(--background) }
.axis > span {
  position: absolute;
  inset-block: 0;
  padding-left: 0.3rem;
  border-left: 1px solid var(--border);
}

.track {
  position: relative;
  display: grid;
  align-content: center;
  gap: 0.3rem;
  padding-block: 0.75rem;
  overflow: hidden;
}
.band, .month-line { position: absolute; inset-block: 0 }
.month-line { border-left: 1px solid color-mix(in srgb, var(--border) 60%, transparent) }
.visit-band { background: color-mix(in srgb, var(--visit) 16%, transparent) }
.this-week { border-left: 1.5px dashed var(--muted-foreground) }

.lane { position: relative; height: 1rem }
.bar { position: absolute; inset-block: 0.05rem; min-width: 0.3rem }
.bar, .swatch {
  border: 1.5px solid var(--ink);
  border-radius: 1rem;
  background: var(--fill, var(--ink));
}
.caption {
  position: absolute;
  top: 50%;
  left: 100%;
  translate: 0 -50%;
  padding-inline: 0.45rem;
  font-size: 0.75rem;
  white-space: nowrap;
  color: var(--muted-foreground);
}
.caption-before > .caption { left: auto; right: 100% }
.caption-inside > .caption {
  left: 1rem;
  right: auto;
  border-radius: 1rem;
  background: var(--background);
}

.stay { --ink: var(--visit) }
.stage-bud { --ink: light-dark(#5c8a45, #8fbf76) }
.stage-flower { --ink: light-dark(#a85a9c, #d995cd) }
.stage-fruit { --ink: light-dark(#bd8420, #e0ad55) }
.is-open { --fill: color-mix(in srgb, var(--ink) 12%, var(--background)) }
.is-claimed { --fill: color-mix(in srgb, var(--ink) 55%, var(--background)) }
.is-drawn { --fill: color-mix(in srgb, var(--ink) 70%, var(--foreground)) }
.is-overbooked {
  --ink: light-dark(#b4530a, #f0a05a);
  --fill: radial-gradient(var(--ink) 1.3px, var(--background) 1.8px) center / 5px 5px;
}
.is-overbooked .caption { color: var(--ink); font-weight: 600 }
.is-passed { --ink: var(--muted-foreground); --fill: transparent }
.is-at_risk {
  --ink: var(--destructive);
  --fill: repeating-linear-gradient(-45deg, var(--ink) 0 2px, var(--background) 2px 5px);
}
.is-at_risk .caption { color: var(--destructive); font-weight: 600 }

.openings .track { height: 9rem; border-bottom: 1px solid var(--border) }
.column {
  position: absolute;
  bottom: 0;
  border-inline: 1px solid transparent;
  border-radius: 4px 4px 0 0;
  background: light-dark(#86a971, #6f9a5a) padding-box;
}

.legend {
  --ink: var(--muted-foreground);
  display: flex;
  flex-wrap: wrap;
  gap: 0.4rem 1.25rem;
  padding: 0;
  font-size: 0.75rem;
  color: var(--muted-foreground);
}
.legend li { display: flex; align-items: center; gap: 0.4rem }
.legend span { height: 0.8rem }
.swatch { width: 1.5rem }
.swatch.visit-band {
  --fill: color-mix(in srgb, var(--visit) 22%, transparent);
  border: 0;
  border-radius: 0;
}

@media (max-width: 48rem) {
  .timeline.labeled { grid-template-columns: minmax(0, 1fr) }
  .row-label { padding-bottom: 0.4rem }
  .axis { font-size: 0.65rem }
  .axis > span { padding-left: 0.15rem }
}
