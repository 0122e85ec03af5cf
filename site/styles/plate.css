/* A plate is on paper, which stays light in dark mode, as a drawing would. */
.paper { display: flex; justify-content: center; align-items: center; background: var(--paper); color: #3b382f }

.plate { display: grid; grid-template-columns: repeat(3, minmax(0, 1fr)); overflow: hidden; border: 1px solid var(--border); border-radius: var(--radius); background: var(--card) }
.panel { display: grid; grid-template-rows: 16rem 1fr }
.panel + .panel { border-left: 1px solid var(--border) }
.panel .sketch { height: 85% }
.panel-text { display: flex; flex-direction: column; gap: 0.35rem; padding: 1rem 1.25rem; overflow-wrap: anywhere }
.panel-text .buttons { margin-top: auto; padding-top: 0.5rem }

@media (max-width: 48rem) {
  .plate { grid-template-columns: minmax(0, 1fr) }
  .panel { grid-template: auto / 6.5rem minmax(0, 1fr) }
  .panel + .panel { border-left: 0; border-top: 1px solid var(--border) }
}

.stage-list > li { flex-wrap: wrap }
.stage-text { flex: 1 1 15rem; overflow-wrap: anywhere }
.thumbnail { flex: none; width: 3.75rem; height: 4.5rem; border-radius: var(--radius) }
.thumbnail .sketch { height: 90%; stroke-width: 1.3 }

.sketch { max-width: 100%; fill: var(--paper); stroke: #a39c8a; stroke-width: 0.7; stroke-linecap: round; stroke-linejoin: round }
.sketch .stem { fill: none; stroke-width: 1.1 }
.sketch .vein { fill: none; stroke-width: 0.4 }
.painted { stroke: #47492f }
.painted .stem { stroke: #5b7345; stroke-width: 1.8 }
.painted .leaf { fill: #93b077 }
.painted .petal { fill: var(--petal) }
.painted .pollen { fill: #e8c04e; stroke-width: 0.35 }
.painted .berry { fill: #cf6f3e }

.petals-pink { --petal: #f0b3c2 }
.petals-white { --petal: #fffefa }
.petals-yellow { --petal: #f5dd7c }
.petals-orange { --petal: #f3ac62 }
.petals-red { --petal: #dc6660 }
.petals-violet { --petal: #b9a0dc }
.petals-blue { --petal: #96bbe8 }
.petals-green { --petal: #b4dabb }
