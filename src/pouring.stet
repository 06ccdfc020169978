// Recording that a mixture has been poured.
import calls { Seen }
import server/backend { Tx }
import ../share/months
import ../share/periods { DayRange }
import ../share/recipes { Order, Pour, Recipe }
import ./access
import ./roles { Role }
import ./shelf
import ./state { Bottle, Mixture, Stamp, State }

// `seen` has the pours that the manager was looking at, so no others are recorded in their name.
export mutation record(edit db: State, edit tx: Tx, seen: Seen<Order>) {
  // The rules on saving say what a pouring may do, and this says that one which fits goes ahead.
  claim succeeds
    == (old tx.role >= Role.manager.rank()
      and (old db).mixtures.row(seen.value.id) is some(was)
      and was.status is :waiting
      and was.recipe == seen.value.recipe
      and every pour in was.recipe.pours { can_give(old db, was.stream_id, pour) })
  claim if succeeds {
    db.mixtures.differs_only_at((old db).mixtures, seen.value.id)
      and db.mixtures.row(seen.value.id)?.status is some(:poured(_))
      and has_given(old db, db, seen.value.recipe.pours, seen.value.recipe.pours.size)
  } else {
    identical(db, old db)
  }

  access.permit(tx, :record_pouring)
  id = seen.value.id
  mixture = access.waiting_mixture(db, id)
  seen.check_unchanged(Order { id, recipe: mixture.recipe })
  problems = obstacles(db, mixture)
  if not problems.is_empty() {
    fail calls.invalid("Nothing was recorded. {problems.join(" ")}")
  }

  take_water(edit db, edit tx, id, mixture.recipe)
  db.mixtures.put(id, Mixture { ..mixture, status: :poured(Stamp.of(tx)) })
}

// Says why a mixture can't be poured from the shelf as it is now, in a sentence for each bottle.
pub fn obstacles(db: State, mixture: Mixture) -> List<Text> {
  claim result.is_empty()
    == every pour in mixture.recipe.pours { can_give(db, mixture.stream_id, pour) }

  Mixture { stream_id, recipe, .. } = mixture
  var problems = List<Text>()
  for at, pour in recipe.pours {
    invariant problems.is_empty() == every i in 0..at { can_give(db, stream_id, recipe.pours[i]) }

    if obstacle(db, stream_id, pour) is some(problem) { problems.push(problem) }
  }

  problems
}

pub spec fn can_give(db: State, stream_id: Text, pour: Pour) -> Bool {
  db.bottles.row(pour.bottle_id) is some(bottle)
    and bottle.stream_id == stream_id
    and bottle.sample.flow == pour.flow
    and bottle.sample.collected_on == pour.collected_on
    and (if pour.portion is some(saved) {
      saved.days == shelf.days_of(db.bottles, bottle.stream_id, pour.collected_on)
    })
    and (pour.ml == 0 or bottle.remaining_ml() - pour.ml >= bottle.reserve_ml)
}

fn obstacle(db: State, stream_id: Text, pour: Pour) -> Text? {
  claim (result is none) == can_give(db, stream_id, pour)

  subject = "The bottle of {months.written(pour.collected_on)}"
  bottle = db.bottles.get(pour.bottle_id) else return "{subject} has been removed."
  if bottle.stream_id != stream_id {
    return "{subject} has been moved to {db.stream_name(bottle.stream_id)}."
  }

  if bottle.sample.flow != pour.flow or bottle.sample.collected_on != pour.collected_on {
    return "{subject} has been corrected since these pours were worked out."
  }

  if pour.portion is some(saved) {
    days = shelf.days_of(db.bottles, bottle.stream_id, pour.collected_on)
    if days != saved.days {
      return "{subject} was for {written(saved.days)} when these pours were worked out, and is now for {written(days)}, because a bottle of the week before was logged, redated, moved or removed."
    }
  }

  spare_ml = max(0, bottle.remaining_ml() - bottle.reserve_ml)
  if pour.ml <= spare_ml { return none }
  "{subject} would fall below its reserve: it can spare {spare_ml.with_commas()} mL, and this needs {pour.ml.with_commas()} mL."
}

fn written(days: DayRange) -> Text {
  if days.size() == 1 { return months.written(days.first) }
  "{months.written(days.first)} to {months.written(days.last)}"
}

fn take_water(edit db: State, edit tx: Tx, mixture_id: Str, recipe: Recipe) {
  claim identical(db, State { ..old db, bottles: db.bottles, history: db.history })
  claim tx.role == old tx.role and tx.user_id == old tx.user_id and tx.now == old tx.now
  claim has_given(old db, db, recipe.pours, recipe.pours.size)
  claim has_recorded(old db, db, Stamp.of(tx), mixture_id, recipe.pours, recipe.pours.size)
  claim db.bottles.sum_change(old db.bottles, state.poured_from) == recipe.total_ml

  for at, pour in recipe.pours {
    invariant identical(db, State { ..old db, bottles: db.bottles, history: db.history })
    invariant tx.role == old tx.role and tx.user_id == old tx.user_id and tx.now == old tx.now
    invariant has_given(old db, db, recipe.pours, at)
    invariant has_recorded(old db, db, Stamp.of(tx), mixture_id, recipe.pours, at)
    invariant db.bottles.sum_change(old db.bottles, state.poured_from)
      == recipe.pours[..at].sum(it => it.ml)

    prove every i in 0..at { recipe.pours[i].bottle_id != pour.bottle_id }
    prove db.bottles.row(pour.bottle_id) == (old db).bottles.row(pour.bottle_id)
    bottle = db.bottles.get(pour.bottle_id) else panic("there were no obstacles")
    if pour.ml == 0 { continue }
    lower = Bottle { ..bottle, poured_ml: bottle.poured_ml + pour.ml }
    db.put_bottle(edit tx, pour.bottle_id, lower, :poured(pour.ml, mixture_id))
  }
}

// The first `count` pours have been taken from their bottles, and nothing else about any bottle
// has changed.
spec fn has_given(before: State, after: State, pours: [Pour], count: Int) -> Bool {
  every i in 0..count {
    before.bottles.row(pours[i].bottle_id) is some(was)
      and after.bottles.row(pours[i].bottle_id) is some(now)
      and now.poured_ml == was.poured_ml + pours[i].ml
      and now.stream_id == was.stream_id
      and now.sample == was.sample
      and now.reserve_ml == was.reserve_ml
      and now.spilled_ml == was.spilled_ml
  }
    and every id: Text {
      after.bottles.row(id) == before.bottles.row(id)
        or any i in 0..count { pours[i].bottle_id == id }
    }
}

// Each of the first `count` pours that took any water has added its line to the history, and
// nothing else in that has changed.
spec fn has_recorded(
  before: State,
  after: State,
  by: Stamp,
  mixture_id: Str,
  pours: [Pour],
  count: Int,
) -> Bool {
  every id: Text {
    after.history.count_in(:under(id)) - before.history.count_in(:under(id))
      == if after.bottles.row(id) == before.bottles.row(id) { 0 } else { 1 }
  }
    and every key: (Text, Text) {
      after.history.row(key) == before.history.row(key)
        or (before.history.row(key) is none
          and after.history.row(key) is some(entry)
          and entry.user_id == by.user_id
          and entry.at == by.at
          and after.bottles.row(key.0) is some(now)
          and entry.remaining_ml == now.remaining_ml()
          and entry.event is :poured(ml, id)
          and id == mixture_id
          and any i in 0..count { pours[i].bottle_id == key.0 and pours[i].ml == ml })
    }
}
