// Proves that an illustrator learns nothing of anyone else's pace, visits or planned weeks, beyond
// which stages they could see, and that nobody learns anything of anyone else's notices. Nothing
// calls this code.
import server/backend { Now, User }
import server/members { Members }
import ../share/weeks
import ./access
import ./account
import ./brief
import ./garden { Viewer }
import ./journal
import ./notices
import ./plans
import ./revisions
import ./state { State, Tray }
import ./visits

// Every query but people.list, which can't be given a State. Add a case for each new one.
pub type Query =
  | me
  | plants
  | one_plant(id: Text)
  | care(accounts: Members, plant_id: Text)
  | journal(plant_id: Text, cursor: Text)
  | my_notices
  | unread_count
  | holders(plant_id: Text)
  | my_visits
  | coming_visits
  | my_plan
  | plan_of(artist_id: Text)

// `fails nothing` makes sure that refusals are caught and compared too.
pub fn keeps_secrets(a: State, b: State, user: User, now: Now, asked: Query) -> ProofOnly<Bool>
    fails nothing {
  proved require brief.differ_only_in_secret(a, b, user, weeks.at(now))
  proved require every tray: Tray {
    identical(
      a.notices.rows_with(it => it.tray, (user.id, tray.name)),
      b.notices.rows_with(it => it.tray, (user.id, tray.name)),
    )
  }

  // That follows from the line above, but a proof can't follow a walk of an index.
  proved require every tray: Tray {
    identical(access.own_notices(a, user, tray), access.own_notices(b, user, tray))
  }

  claim result

  match asked {
    :me => answer_alike(a, b, db => account.me(user, now, db))
    :plants => plants_hide_visits(a, b, user, now)
    :one_plant(id) => plant_hides_visits(a, b, user, now, id)
    :care(accounts, id) => answer_alike(a, b, db => garden.care_of(db, accounts, user, id))
    :journal(id, cursor) => answer_alike(a, b, db => journal.entries(user, db, id, cursor))
    :my_notices => answer_alike(a, b, db => notices.mine(user, db))
    :unread_count => answer_alike(a, b, db => notices.unread_count(user, db))
    :holders(id) => answer_alike(a, b, db => revisions.holders(user, now, db, id))
    :my_visits => answer_alike(a, b, db => visits.mine(user, db))
    :coming_visits => answer_alike(a, b, db => visits.coming(user, now, db))
    :my_plan => answer_alike(a, b, db => plans.mine(user, now, db))
    :plan_of(id) => answer_alike(a, b, db => plans.of_artist(user, now, db, id))
  }
}

fn plants_hide_visits(a: State, b: State, user: User, now: Now) -> ProofOnly<Bool> {
  proved require brief.differ_only_in_secret(a, b, user, weeks.at(now))
  claim result

  in_a = Viewer.of_all_plants(a, user, weeks.at(now))
  in_b = Viewer.of_all_plants(b, user, weeks.at(now))
  (first, second) = (in_a.plant_cards(a), in_b.plant_cards(b))
  spec rows = a.plants.entries()
  prove every i in 0..first.size { identical(first[i], second[i]) } by {
    garden.card_hides_visits(a, b, in_a, in_b, rows[i].0, rows[i].1)
    prove identical(first[i], in_a.plant_card(a, rows[i].0, rows[i].1))
    prove identical(second[i], in_b.plant_card(b, rows[i].0, rows[i].1))
  }

  prove identical(first, second)
  answer_alike(a, b, db => garden.plants(user, now, db))
}

fn plant_hides_visits(a: State, b: State, user: User, now: Now, id: Text) -> ProofOnly<Bool> {
  proved require brief.differ_only_in_secret(a, b, user, weeks.at(now))
  claim result

  in_a = Viewer.of_plant(a, user, weeks.at(now), id)
  in_b = Viewer.of_plant(b, user, weeks.at(now), id)
  if a.plants.get(id) is some(plant) {
    proof garden.card_hides_visits(a, b, in_a, in_b, id, plant)
    prove identical(in_a.plant_card(a, id, plant), in_b.plant_card(b, id, plant))
  }

  answer_alike(a, b, db => garden.one(user, now, db, id))
}

fn answer_alike<T, E>(a: State, b: State, ask: fn(State) -> T fails E) -> ProofOnly<Bool> {
  (first, second) = (outcome(() => ask(a)), outcome(() => ask(b)))
  proof_only(identical(first, second))
}

type Outcome<T, E> = replied(T) | refused(E)

fn outcome<T, E>(ask: fn() -> T fails E) -> Outcome<T, E> {
  :replied(ask() catch refusal { return :refused(refusal) })
}
