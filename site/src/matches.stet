// An illustrator's first screen: every unfinished plant, sorted by how much of it they could draw.
import text_search
import ../../share/matching { Outlook }
import ../../share/room { Room }
import ../../src/account { Me }
import ../../src/garden { PlantCard }
import ./calendar { Calendar }
import ./cards
import ./claim_buttons { ClaimButton }
import ./scale { Scale }
import ./stage_bars { Legend }
import ./wording

table Group | outlook: Outlook | title: Str                     | explanation: Str {
  alone     | :alone           | "You could finish alone"       | "Every undrawn stage overlaps a visit of yours."
  shared    | :with_others     | "You could finish with others" | "Other artists have the remaining stages."
  second    | :needs_second    | "These need a second artist"   | "There's a stage that you can't draw."
  beyond    | :out_of_reach    | "Out of reach"                 | "No free stage overlaps your visits."
}

pub view Matches(me: Me, plants: List<PlantCard>, room: Room) {
  var search = ""
  live unfinished = with_room_first(plants.filter(plant => plant.outlook is not :complete), room)
  live found = @unfinished.filter(plant => text_search.contains(searched_text(plant), @search))
  live mine = cards.my_stages(plants)
  live at_risk = @mine.count(it => it.card.status is :at_risk)
  live overbooked = @mine.count(it => it.card.status is :overbooked)
  live year = cards.scale_for(@unfinished, me)

  <title>"Your matches"</title>
  <header>
    <hgroup><h1>"Your matches"</h1><p>{visiting(me)}</p></hgroup>
    <input
      class="search"
      type="search"
      aria-label="Search"
      placeholder="Search by name or place"
      value={edit @search}
    />
  </header>
  if @at_risk > 0 {
    <p class="alert danger">
      <span>
        "You have {@at_risk.with_noun("claim", "claims")} at risk. "
        <a href="/claims">"See what you can do"</a>
      </span>
    </p>
  }
  if @overbooked > 0 {
    <p class="alert warning">
      <span>
        "You have {@overbooked.with_noun("overbooked claim", "overbooked claims")}. "
        <a href="/claims">"See your plan"</a>
      </span>
    </p>
  }
  if me.visits.all(visit => visit.last < me.this_week) {
    <div class="empty">
      <p>"Enter the weeks you'll be here, to see which plants you could draw."</p>
      <a class="button primary" href="/visits">"Add a visit"</a>
    </div>
  }
  if @unfinished.is_empty() {
    <p class="empty">"No plants are waiting for an artist just now."</p>
  } else if @found.is_empty() {
    <p class="empty">"No plant matches that search."</p>
  } else {
    <Legend has_visits={true}/>
  }
  for group in Group.all {
    members = @found.filter(plant => plant.outlook == group.outlook)
    if not members.is_empty() {
      <MatchGroup group={group} plants={members} me={me} scale={@year} room={room}/>
    }
  }
}

fn with_room_first(plants: [PlantCard], room: Room) -> List<PlantCard> {
  var first = List<PlantCard>(), last = List<PlantCard>()
  for plant in plants {
    if cards.has_room(room, plant, cards.claimable(plant)) {
      first.push(plant)
    } else {
      last.push(plant)
    }
  }

  first + last
}

fn searched_text(plant: PlantCard) -> Text {
  "{plant.details.name} {plant.details.common_name} {plant.details.location}"
}

fn visiting(me: Me) -> Text {
  coming = me.visits.filter(visit => visit.last >= me.this_week)
  if coming.is_empty() { return "You have no visits coming up." }
  "You're visiting {wording.listed(coming.map(visit => visit.dates()))}."
}

view MatchGroup(group: Group, plants: List<PlantCard>, me: Me, scale: Scale, room: Room) {
  <section class="group-{group.name}">
    <hgroup>
      <h2>{group.title} " " <span class="badge">{plants.size}</span></h2>
      <p>{group.explanation}</p>
    </hgroup>
    <Calendar plants={plants} scale={scale} visits={me.visits}>
      view extra(plant) {
        if plant.outlook is :needs_second {
          for card in plant.stages if card.fit is :missed {
            <small class="gap">{wording.gap(card, me.visits, me.this_week)}</small>
          }
        }
        free = cards.claimable(plant)
        if not free.is_empty() {
          <ClaimButton class="small" plant={plant} stages={free} room={room}/>
        }
      }
    </Calendar>
  </section>
}
