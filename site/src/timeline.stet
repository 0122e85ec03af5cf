// Rows of bars under one line of months.
import ../../share/weeks { Span }
import ./scale { Scale }

pub view Timeline(scale: Scale, children: view(), ...div) {
  <div class="timeline" ...>
    <div class="axis" aria-hidden="true">
      for month in scale.months() if month.left < 95.0 {
        <span style.left="{month.left}%">{month.label}</span>
      }
    </div>
    children()
  </div>
}

// The months, this week and any `visits` are drawn behind the bars.
pub view Track(scale: Scale, visits: [Span] = [], children: view()) {
  <div class="track">
    for visit in visits key visit.first { <Band class="visit-band" scale={scale} span={visit}/> }
    for month in scale.months() { <span class="month-line" style.left="{month.left}%"></span> }
    <Band class="this-week" scale={scale} span={weeks.single(scale.this_week)}/>
    children()
  </div>
}

view Band(scale: Scale, span: Span, ...div) {
  place = scale.place(span)
  <div class="band" style.left="{place.left}%" style.width="{place.width}%" ...></div>
}

// Its children are a caption, which goes on the side that has more room, or inside a long bar.
pub view Bar(scale: Scale, span: Span, children: view(), ...div) {
  place = scale.place(span)
  <div class="lane" ...>
    <div
      class="bar"
      class.caption-inside={place.width > 60.0}
      class.caption-before={place.left > 100.0 - place.left - place.width}
      style.left="{place.left}%"
      style.width="{place.width}%"
      data-tip={span.dates()}
    >
      <span class="caption">children()</span>
      <span class="sr-only">", {span.dates()}"</span>
    </div>
  </div>
}
