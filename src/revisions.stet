// Revising the weeks in which a plant's stages are expected. This never touches a claim. Whether
// one is at risk or overbooked is worked out from the dates each time that it's shown.
// revision_notices.stet has what the artists are told.
part revision_proofs

import calls { Edit }
import server/backend { Now, Tx, User }
import ../share/preview { Holder }
import ../share/season { Season, Stage }
import ../share/weeks { Week }
import ./access
import ./account
import ./brief
import ./journal
import ./plants
import ./revision_notices { Revision }
import ./state { State }

// What the page needs to show a gardener whose claims their new dates would put at risk or
// overbook.
export query holders(user: User, now: Now, db: State, id: Text) -> List<Holder> {
  // `status_is_true` goes on from this, to what the page works out for whatever dates are typed.
  claim if succeeds {
    every stage: Stage { has_holder(db, id, stage, weeks.at(now), result) }
  }

  _ = access.plant_to_revise(db, user, id)
  Stage.all.filter_map(stage => {
    held = try access.claim_on(db, user, id, stage)
    some(Holder {
      stage,
      artist_id: held.artist_id,
      artist: account.name_of(db, held.artist_id),
      is_drawn: held.is_drawn(),
      workload: access.workload(db, user, held.artist_id, weeks.at(now)),
    })
  })
}

export mutation revise(
  user: User,
  edit db: State,
  edit tx: Tx,
  id: Text,
  dates: Edit<Season>,
) -> Season {
  // It saves the dates that were previewed, and leaves alone all else that the preview went by.
  claim if succeeds {
    (old db).plants.row(id) is some(was)
      and dates.over(was.season) returns typed
      and db.plants.row(id) == state.Plant { ..was, season: typed }
      and db.plants.differs_only_at((old db).plants, id)
      and identical(db, State {
        ..old db,
        plants: db.plants,
        journal: db.journal,
        notices: db.notices,
      })
  }

  saved = access.plant_to_revise(db, user, id)
  revised = dates.over(saved.season)
  if revised == saved.season { return revised }

  // Weeks that are left as they were may be from long ago.
  for stage in Stage.all {
    if revised.weeks(stage) != saved.season.weeks(stage) {
      plants.check_weeks(stage, revised.weeks(stage), tx.now)
    }
  }

  before = copy db
  db.plants.put(id, state.Plant { ..saved, season: revised })
  journal.record(edit db, edit tx, id, :revised(saved.season, revised))
  revision = Revision {
    user,
    plant_id: id,
    plant_name: saved.details.name,
    was: saved.season,
    now: revised,
    this_week: weeks.at(tx.now),
  }

  revision.announce(before, edit db, edit tx)
  revised
}
