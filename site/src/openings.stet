// A chart of how many open stages can be seen in each week, for choosing when to come.
import ../../share/weeks { Week }
import ../../src/account { Me }
import ../../src/garden { PlantCard }
import ./cards
import ./timeline { Timeline, Track }

pub view Openings(plants: List<PlantCard>, me: Me) {
  live year = cards.scale_for(plants, me)
  live open =
    cards.all_stages(plants).filter(it => it.card.status is :open).map(it => it.card.weeks)
  live counts = List.filled_by(@year.shown.last - me.this_week + 1, ahead => {
    @open.count(span => span.has(me.this_week + ahead))
  })

  live most = @counts.max() else 0

  <section class="openings">
    <hgroup>
      <h2>"When there's most to draw"</h2>
      <p>
        "Each column counts a week's unclaimed stages, and the tallest has {@most}. Your visits are shaded."
      </p>
    </hgroup>
    <Timeline scale={@year}>
      <Track scale={@year} visits={me.visits}>
        for ahead, count in @counts key ahead {
          if count == 0 { continue }
          week = weeks.single(Week(me.this_week + ahead))
          place = @year.place(week)
          label = "{week.dates()}: {count.with_noun("open stage", "open stages")}"
          <div
            class="column"
            role="img"
            tabindex="0"
            aria-label={label}
            data-tip={label}
            style.left="{place.left}%"
            style.width="{place.width}%"
            style.height="{count * 90 / @most}%"
          ></div>
        }
      </Track>
    </Timeline>
  </section>
}
