// Requests hold no water, so a stream's waiting ones can want more than a bottle can spare.
import ../share/recipes { Pour }
import ./state { Mixture, State }

// What they would pour from each bottle together, by its id.
pub type Wanted = Map<Text, Int>

pub fn wanted(db: State, stream_id: Text) -> Wanted {
  var totals = Wanted()
  for mixture in db.mixtures.all_with_key(it => it.waiting, stream_id).values() {
    for pour in mixture.recipe.pours { totals.get_or_insert(pour.bottle_id, 0) += pour.ml }
  }

  totals
}

// Returns a ready request's pours from the bottles that can't spare all that's wanted of them.
pub fn contested(db: State, ready: Mixture, totals: Wanted) -> List<Pour> {
  ready.recipe.pours.filter(pour => {
    bottle = db.bottles.get(pour.bottle_id) else panic("a ready request has its bottles")
    wanted_ml = totals.get(pour.bottle_id) else panic("it's one of the waiting requests")
    pour.ml > 0 and wanted_ml > bottle.remaining_ml() - bottle.reserve_ml
  })
}
