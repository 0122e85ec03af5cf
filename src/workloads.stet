// Gathers what an artist's plan is made from. It reads only claims and plants, which everyone may
// see. Their pace and visits are private, so access.stet passes those in.
import ../share/plan { Pace, Task, Workload }
import ../share/weeks { Span, Week }
import ./brief
import ./state { Claim, State, stage_of }

pub fn assemble(
  db: State,
  artist_id: Str,
  pace: Pace,
  take visits: List<Span>,
  this_week: Week,
) -> Workload {
  theirs = claims_of(db, artist_id)
  Workload {
    this_week,
    pace,
    visits,
    drawn_this_week: theirs.count(((_, held)) => held.drawn_in == this_week),
    tasks: theirs.filter_map(((key, held)) => task(db, key, held)),
  }
}

fn claims_of(db: State, artist_id: Str) -> List<((Text, Text), Claim)> {
  claim identical(result, brief.claims_of(db, artist_id))

  walk = db.claims.all_with_key(it => it.artist, artist_id)
  spec order = walk.plan
  found = walk.to_list()

  // Both lists have the same rows, in the order of their keys.
  spec wanted = brief.claims_of(db, artist_id)
  prove found.strictly_sorted((a, b) => order.has_before(a.0, b.0))
  prove db.claims.entries().strictly_sorted((a, b) => order.has_before(a.0, b.0))
  prove wanted.strictly_sorted((a, b) => order.has_before(a.0, b.0))
  prove every row in found { wanted.has(row) }
  prove every row in wanted { found.has(row) }
  proof same_members_sorted(found, wanted, (a, b) => order.has_before(a.0, b.0))
  found
}

fn task(db: State, key: (Text, Text), held: Claim) -> Task? {
  claim identical(result, brief.task(db, key, held))

  if held.is_drawn() { return none }
  saved = try db.plants.get(key.0)
  stage = try stage_of(key)
  Task {
    plant_id: key.0,
    stage,
    weeks: saved.season.weeks(stage),
    name: saved.details.name,
    location: saved.details.location,
  }
}
