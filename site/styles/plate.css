/* A plate is on paper, which stays light in dark mode, as a drawing would. */
.paper {
  display: flex;
  justify-content: center;
  align-items: center;
  background: var(--paper);
  color: #3b382f;
}

.plate {
  display: grid;
  grid-template-columns: repeat(3, minmax(0, 1fr));
  overflow: hidden;
  border: 1px solid var(--border);
  border-radius: var(--radius);
  background: var(--card);
}
.panel { display: grid; grid-template-rows: 16rem 1fr }
.panel + .panel { border-left: 1px solid var(--border) }
.panel .sketch { height: 85% }
.panel > button.paper {
  min-height: 0;
  height: auto;
  padding: 0.75rem;
  border-radius: 0;
  cursor: zoom-in;
}
.panel > .paper > img { width: 100%; height: 100%; object-fit: contain }
.panel-text {
  display: flex;
  flex-direction: column;
  gap: 0.35rem;
  padding: 1rem 1.25rem;
  overflow-wrap: anywhere;
}
.panel-text .planned { font-weight: 600 }
.panel-text .buttons { margin-top: auto; padding-top: 0.5rem }
.upload-note { order: 1; width: 100% }

.enlarged { width: min(64rem, 94vw); max-width: none }
.easel { height: 70vh; margin-top: 1rem }

@media (max-width: 48rem) {
  .plate { grid-template-columns: minmax(0, 1fr) }
  .panel { grid-template: auto / 6.5rem minmax(0, 1fr) }
  .panel + .panel { border-left: 0; border-top: 1px solid var(--border) }
}

.gallery {
  display: grid;
  grid-template-columns: repeat(auto-fill, minmax(min(24rem, 100%), 1fr));
  gap: 1.5rem;
}
.framed {
  flex-direction: column;
  gap: 0.2rem;
  padding: 2.25rem 2rem;
  text-align: center;
  text-decoration: none;
  overflow-wrap: anywhere;
  box-shadow: inset 0 0 0 0.75rem var(--paper), inset 0 0 0 calc(0.75rem + 1px) #bdb49c, 0 1px 4px #0003;
}
.framed:hover h2 { text-decoration: underline }
.triptych {
  display: grid;
  grid-template-columns: repeat(3, minmax(0, 1fr));
  gap: 0.5rem;
  width: 100%;
  margin-bottom: 1rem;
}
.triptych > * { width: 100%; aspect-ratio: 4 / 5; object-fit: contain }

.stage-list > li { flex-wrap: wrap; gap: 0.5rem 0.9rem }
.stage-text { flex: 1 1 15rem; overflow-wrap: anywhere }
.stage-text small { white-space: normal }
.thumbnail { flex: none; width: 3.75rem; height: 4.5rem; border-radius: var(--radius) }
.thumbnail .sketch { height: 90%; stroke-width: 1.3 }

.sketch {
  max-width: 100%;
  fill: var(--paper);
  stroke: #a39c8a;
  stroke-width: 0.7;
  stroke-linecap: round;
  stroke-linejoin: round;
}
.sketch .stem { fill: none; stroke-width: 1.1 }
.sketch .vein { fill: none; stroke-width: 0.4 }
.painted { stroke: #47492f }
.painted .stem { stroke: #5b7345; stroke-width: 1.8 }
.painted .leaf { fill: #93b077 }
.painted .petal { fill: var(--petal) }
.painted .pollen { fill: #e8c04e; stroke-width: 0.35 }
.painted .berry { fill: #cf6f3e }

.petals-pink { --petal: #f0b3c2 }
.petals-white { --petal: #fffefa }
.petals-yellow { --petal: #f5dd7c }
.petals-orange { --petal: #f3ac62 }
.petals-red { --petal: #dc6660 }
.petals-violet { --petal: #b9a0dc }
.petals-blue { --petal: #96bbe8 }
.petals-green { --petal: #b4dabb }
