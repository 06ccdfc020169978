// Recording that a mixture has been poured.
import calls { Seen }
import server/backend { Tx }
import ../share/months
import ../share/recipes { Order, Pour, Recipe }
import ./access
import ./state { Bottle, Mixture, Stamp, State }

// `seen` has the pours that the manager was looking at, so no others are recorded in their name.
export mutation record(edit db: State, edit tx: Tx, seen: Seen<Order>) {
  access.permit(tx, :record_pouring)
  id = seen.value.id
  mixture = access.waiting_mixture(db, id)
  seen.check_unchanged(Order { id, recipe: mixture.recipe })
  problems = obstacles(db, mixture.recipe)
  if not problems.is_empty() {
    fail calls.invalid("Nothing was recorded. {problems.join(" ")}")
  }

  take_water(edit db, edit tx, id, mixture.recipe)
  db.mixtures.put(id, Mixture { ..mixture, status: :poured(Stamp.of(tx)) })
}

// Says why a recipe can't be poured from the shelf as it is now, in a sentence for each bottle.
pub fn obstacles(db: State, recipe: Recipe) -> List<Text> {
  claim result.is_empty() == every pour in recipe.pours { can_give(db, pour) }

  var problems = List<Text>()
  for at, pour in recipe.pours {
    invariant problems.is_empty() == every i in 0..at { can_give(db, recipe.pours[i]) }

    if obstacle(db, pour) is some(problem) { problems.push(problem) }
  }

  problems
}

spec fn can_give(db: State, pour: Pour) -> Bool {
  db.bottles.row(pour.bottle_id) is some(bottle)
    and bottle.sample.flow == pour.flow
    and bottle.sample.collected_on == pour.collected_on
    and (pour.ml == 0 or bottle.remaining_ml() - pour.ml >= bottle.reserve_ml)
}

fn obstacle(db: State, pour: Pour) -> Text? {
  claim (result is none) == can_give(db, pour)

  subject = "The bottle of {months.written(pour.collected_on)}"
  bottle = db.bottles.get(pour.bottle_id) else return "{subject} has been removed."
  if bottle.sample.flow != pour.flow or bottle.sample.collected_on != pour.collected_on {
    return "{subject} has been corrected since these pours were worked out."
  }

  spare_ml = max(0, bottle.remaining_ml() - bottle.reserve_ml)
  if pour.ml <= spare_ml { return none }
  "{subject} would fall below its reserve: it can spare {spare_ml.with_commas()} mL, and this needs {pour.ml.with_commas()} mL."
}

fn take_water(edit db: State, edit tx: Tx, mixture_id: Str, recipe: Recipe) {
  for pour in recipe.pours {
    if pour.ml == 0 { continue }
    bottle = db.bottles.get(pour.bottle_id) else panic("there were no obstacles")
    lower = Bottle { ..bottle, poured_ml: bottle.poured_ml + pour.ml }
    db.put_bottle(edit tx, pour.bottle_id, lower, :poured(pour.ml, mixture_id))
  }
}
