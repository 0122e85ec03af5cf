// A plant's three stages on a timeline, and the badge for how a stage stands.
import ../../share/matching { Status }
import ../../share/weeks { Span }
import ../../src/garden { PlantCard, StageCard }
import ./scale { Scale }
import ./timeline { Bar, Track }

pub view SeasonTrack(plant: PlantCard, scale: Scale, visits: [Span] = []) {
  <Track scale={scale} visits={visits}>
    for card in plant.stages {
      <Bar class="stage-{card.stage.name} is-{card.status.name}" scale={scale} span={card.weeks}>
        {caption(card)}
      </Bar>
    }
  </Track>
}

fn caption(card: StageCard) -> Text {
  artist = card.held.map(held => if held.is_mine { Text("you") } else { held.artist }) else ""
  match card.status {
    :open => card.stage.label
    :passed => "{card.stage.label} · passed"
    :claimed => "{card.stage.label} · {artist}"
    :overbooked => "{card.stage.label} · {artist}, overbooked"
    :at_risk => "{card.stage.label} · {artist}, at risk"
    :drawn => "{card.stage.label} · drawn"
  }
}

pub view Legend(has_visits: Bool) {
  <ul class="legend">
    <li><span class="swatch is-open"></span>"Open"</li>
    <li><span class="swatch is-claimed"></span>"Claimed"</li>
    <li><span class="swatch is-drawn"></span>"Drawn"</li>
    <li><span class="swatch is-overbooked"></span>"Overbooked"</li>
    <li><span class="swatch is-at_risk"></span>"At risk"</li>
    if has_visits {
      <li><span class="swatch visit-band"></span>"Your visits"</li>
    }
    <li><span class="this-week"></span>"This week"</li>
  </ul>
}

pub view StatusBadge(status: Status) { <span class="badge {tone(status)}">{status.label}</span> }

table tone(status: Status) -> Literal {
  :open       => "open"
  :passed     => "warning"
  :claimed    => "claimed"
  :overbooked => "warning"
  :at_risk    => "danger"
  :drawn      => "success"
}
