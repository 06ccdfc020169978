// Requests hold no water, so a stream's waiting ones can want more than a bottle can spare.
import ../share/recipes { Pour }
import ./state { Mixture, State }

// What they would pour from each bottle together, by its id.
pub type Wanted = Map<Text, Int>

pub fn wanted(db: State, stream_id: Text) -> Wanted {
  claim is_wanted(db, stream_id, result)

  // The other claims go by the index, and this shows that it has just the right requests.
  claim every id: Text {
    waiting_ids(db, stream_id).has(id)
      == (db.mixtures.row(id) is some(it) and it.status is :waiting and it.stream_id == stream_id)
  }

  var totals = Wanted()
  waiting = db.mixtures.all_with_key(it => it.waiting, stream_id).to_list()
  for done, (_, mixture) in waiting {
    invariant every id: Text {
      (totals.get(id) else 0) == waiting[..done].sum(it => taken_ml(it.1.recipe.pours, id))
    }

    for at, pour in mixture.recipe.pours {
      invariant every id: Text {
        (totals.get(id) else 0)
          == waiting[..done].sum(it => taken_ml(it.1.recipe.pours, id))
            + taken_ml(mixture.recipe.pours[..at], id)
      }

      totals.get_or_insert(pour.bottle_id, 0) += pour.ml
    }
  }

  spec ids = waiting.map(it => it.0)
  prove every id: Text { (totals.get(id) else 0) == wanted_ml(db, ids, id) }
  prove ids.all_distinct(it => it)
  prove every id: Text { ids.has(id) == waiting_ids(db, stream_id).has(id) }
  prove is_permutation(ids, waiting_ids(db, stream_id))
  totals
}

// Returns a ready request's pours from the bottles that can't spare all that's wanted of them.
pub fn contested(db: State, ready: Mixture, totals: Wanted) -> List<Pour> {
  proved require is_wanted(db, ready.stream_id, totals)
  claim every pour: Pour {
    result.has(pour) == (ready.recipe.pours.has(pour) and is_contested(db, ready.stream_id, pour))
  }

  claim result.is_empty()
    == every pour in ready.recipe.pours { not is_contested(db, ready.stream_id, pour) }

  ready.recipe.pours.filter(pour => {
    bottle = db.bottles.get(pour.bottle_id) else panic("a ready request has its bottles")
    total_ml = totals.get(pour.bottle_id) else panic("it's one of the waiting requests")
    pour.ml > 0 and total_ml > bottle.remaining_ml() - bottle.reserve_ml
  })
}

// ## What the claims mean

spec fn waiting_ids(db: State, stream_id: Text) -> [Text] {
  db.mixtures.rows_with(it => it.waiting, stream_id).keys()
}

spec fn taken_ml(pours: [Pour], bottle_id: Text) -> Int {
  claim result >= 0

  pours.sum(pour => if pour.bottle_id == bottle_id { pour.ml } else { 0 })
}

spec fn asked_ml(db: State, mixture_id: Text, bottle_id: Text) -> Int {
  if db.mixtures.row(mixture_id) is some(it) { taken_ml(it.recipe.pours, bottle_id) } else { 0 }
}

spec fn wanted_ml(db: State, mixture_ids: [Text], bottle_id: Text) -> Int {
  mixture_ids.sum(id => asked_ml(db, id, bottle_id))
}

pub spec fn is_wanted(db: State, stream_id: Text, totals: Wanted) -> Bool {
  every id: Text {
    (totals.get(id) else 0) == wanted_ml(db, waiting_ids(db, stream_id), id)
  }
}

// It takes water from a bottle that can't spare the pours of all the stream's waiting requests.
pub spec fn is_contested(db: State, stream_id: Text, pour: Pour) -> Bool {
  pour.ml > 0
    and db.bottles.row(pour.bottle_id) is some(bottle)
    and bottle.remaining_ml() - wanted_ml(db, waiting_ids(db, stream_id), pour.bottle_id)
      < bottle.reserve_ml
}

// Any of a stream's waiting requests that aren't contested can be poured together, and every bottle
// that they take from keeps its reserve.
pub proof fn is_enough_for_all(db: State, stream_id: Text, ids: [Text], bottle_id: Text) {
  require ids.all_distinct(id => id)
  require every id in ids {
    waiting_ids(db, stream_id).has(id)
      and db.mixtures.row(id) is some(mixture)
      and every pour in mixture.recipe.pours { not is_contested(db, stream_id, pour) }
  }

  claim if db.bottles.row(bottle_id) is some(bottle) and wanted_ml(db, ids, bottle_id) > 0 {
    bottle.remaining_ml() - wanted_ml(db, ids, bottle_id) >= bottle.reserve_ml
  }

  some_want_no_more(db, ids, waiting_ids(db, stream_id), bottle_id)
}

proof fn some_want_no_more(db: State, part: [Text], all: [Text], bottle_id: Text) {
  require part.all_distinct(id => id) and every id in part { all.has(id) }
  claim wanted_ml(db, part, bottle_id) <= wanted_ml(db, all, bottle_id)

  first = part.first() else return
  at = all.find(first) else return
  sum_without(all, at, id => asked_ml(db, id, bottle_id))
  some_want_no_more(db, part[1..], all.without(at), bottle_id)
}
