// Reading the mixtures that have been requested.
import time { Date }
import server/backend { User }
import ../share/months
import ../share/periods { DayRange, Span }
import ../share/recipes { Order, Pour }
import ../share/shelved { ShelfBottle }
import ./access
import ./account
import ./pouring
import ./shared_water { Wanted }
import ./shelf
import ./state { Mixture, Stamp, State }

// A waiting mixture is `ready` if it could be poured now, and otherwise `blocked`.
pub type Stage = ready | blocked | poured | canceled

pub data Signature { person: Text, at: Moment }

// `closed` says who poured or canceled it. Whatever shows a mixture has to show what it lacks too.
pub data Summary {
  key id: Text,
  purpose: Text,
  stream_name: Text,
  span: Span,
  missing_weeks: List<Date>,     // of a month
  missing_days: List<DayRange>,  // of exact dates
  total_ml: Int,
  stage: Stage,
  is_contested: Bool,  // It's ready, but there isn't enough for it and the other waiting requests.
  requested: Signature,
  closed: Signature?,
}

// `bottles`, `moved_ids` and `obstacles` are empty unless it's waiting. `bottles` are those that
// are still on its stream's shelf. `has_its_bottles` says that they're all still on offer, so that
// its pours can be worked out again from them, and only then do they have portions for exact dates.
pub data Sheet {
  summary: Summary,
  order: Order,
  bottles: List<ShelfBottle>,
  moved_ids: List<Text>,  // of its bottles that are now another stream's
  has_its_bottles: Bool,
  obstacles: List<Text>,
  contested: List<Pour>,  // those from a bottle that hasn't enough for all, if it's ready
  why_canceled: Text?,
  may_cancel: Bool,  // or update its pours
  may_change_amount: Bool,
}

// Gives the oldest first.
export query list(_user: User, db: State) -> List<Summary> {
  claim succeeds and every listed in result {
    db.mixtures.row(listed.id) is some(saved)
      and listed.is_contested
        == (listed.stage is :ready and any pour in saved.recipe.pours {
          shared_water.is_contested(db, saved.stream_id, pour)
        })
  }

  by_stream = Map.of(db.streams.all().keys(), id => (copy id, shared_water.wanted(db, id)))
  prove every id, totals in by_stream { shared_water.is_wanted(db, id, totals) }
  db.mixtures.all().map(row => {
    mixture = row.value()
    wanted = by_stream.get(mixture.stream_id) else panic("no stream is ever removed")
    summary(db, row.key(), mixture, standing_of(db, mixture, wanted))
  })
}

export query waiting_count(_user: User, db: State) -> Int {
  db.mixtures.all_by(it => it.waiting).count()
}

export query sheet(user: User, db: State, id: Text) -> Sheet {
  // The manager pours by this.
  claim succeeds == (db.mixtures.row(id) is not none)
  claim if succeeds {
    db.mixtures.row(id) is some(saved)
      and result.order.id == id
      and result.order.recipe == saved.recipe
      and result.summary.total_ml == saved.recipe.total_ml
      and (result.summary.stage is :ready)
        == (saved.status is :waiting
          and every pour in saved.recipe.pours { pouring.can_give(db, saved.stream_id, pour) })
  }

  // It names each of its exact dates that none of its bottles is for, and no other day.
  claim if succeeds and db.mixtures.row(id) is some(saved) and saved.span is :dates(dates) {
    every day: Int {
      is_covered = any pour in saved.recipe.pours { pour.portion is some(it) and it.days.has(day) }
      periods.is_among(result.summary.missing_days, day)
        == (saved.status is not :canceled(_, _) and dates.has(day) and not is_covered)
    }
  }

  // If it's ready, it names just the bottles that haven't enough for all the waiting requests.
  claim if succeeds and db.mixtures.row(id) is some(saved) {
    every pour: Pour {
      result.contested.has(pour)
        == (result.summary.stage is :ready
          and saved.recipe.pours.has(pour)
          and shared_water.is_contested(db, saved.stream_id, pour))
    }
  }

  mixture = access.mixture(db, id)
  (stock, wanted) = if mixture.status is :waiting {
    (stock_of(db, mixture), shared_water.wanted(db, mixture.stream_id))
  } else {
    (Stock {}, Wanted())
  }

  standing = standing_of(db, mixture, wanted)
  Sheet {
    summary: summary(db, id, mixture, standing),
    order: Order { id, recipe: mixture.recipe },
    has_its_bottles: stock.offered is not none,
    bottles: stock.offered else stock.shelved,
    moved_ids: stock.moved_ids,
    obstacles: standing.obstacles,
    contested: standing.contested,
    why_canceled: if mixture.status is :canceled(_, reason) { reason } else { none },
    may_cancel: access.may_cancel_or_update(user.id, user.role, mixture),
    may_change_amount: access.may_change_amount(user.id, mixture),
  }
}

// A mixture's stage, with the obstacles of one that's blocked, or the contested pours of one that's
// ready.
data Standing { stage: Stage, obstacles: List<Text> = [], contested: List<Pour> = [] }

fn standing_of(db: State, mixture: Mixture, wanted: Wanted) -> Standing {
  proved require if mixture.status is :waiting {
    shared_water.is_wanted(db, mixture.stream_id, wanted)
  }

  match mixture.status {
    :poured(_) => Standing { stage: :poured }
    :canceled(_, _) => Standing { stage: :canceled }
    :waiting => {
      obstacles = pouring.obstacles(db, mixture)
      if not obstacles.is_empty() { return Standing { stage: :blocked, obstacles } }
      Standing { stage: :ready, contested: shared_water.contested(db, mixture, wanted) }
    }
  }
}

// What has become of a waiting request's bottles.
data Stock {
  shelved: List<ShelfBottle> = [],
  offered: List<ShelfBottle>? = none,  // as they would count now, unless one is no longer on offer
  moved_ids: List<Text> = [],
}

fn stock_of(db: State, mixture: Mixture) -> Stock {
  Mixture { stream_id, span, recipe, .. } = mixture
  shelved = bottles_in(db, mixture)
  offered = shelved.filter_map(bottle => shelf.offered(db, stream_id, span, bottle))
  if offered.size == recipe.pours.size { return Stock { shelved, offered } }

  ids = recipe.pours.map(pour => copy pour.bottle_id)
  moved_ids = ids.filter(id => db.bottles.get(id) is some(bottle) and bottle.stream_id != stream_id)
  Stock { shelved, moved_ids }
}

// Those of its bottles that are still on its stream's shelf.
fn bottles_in(db: State, mixture: Mixture) -> List<ShelfBottle> {
  mixture.recipe.pours.filter_map(pour => {
    bottle = try db.bottles.get(pour.bottle_id)
    if bottle.stream_id == mixture.stream_id { shelf.shelved(pour.bottle_id, bottle) } else { none }
  })
}

fn summary(db: State, id: Str, mixture: Mixture, standing: Standing) -> Summary {
  Summary {
    id,
    purpose: mixture.purpose,
    stream_name: db.stream_name(mixture.stream_id),
    span: mixture.span,
    missing_weeks: missing_weeks(db, mixture),
    missing_days: missing_days(mixture),
    total_ml: mixture.recipe.total_ml,
    stage: standing.stage,
    is_contested: not standing.contested.is_empty(),
    requested: signature(db, mixture.requested),
    closed: match mixture.status {
      :waiting => none
      :poured(stamp) | :canceled(stamp, _) => signature(db, stamp)
    },
  }
}

// Returns the days whose bottles a month's mixture lacks, with the shelf as it is now.
pub fn missing_weeks(db: State, mixture: Mixture) -> List<Date> {
  if mixture.status is :canceled(_, _) { return [] }
  :month(month) = mixture.span else return []
  months.missing_from_request(
    month,
    shelf.days_in(db, mixture.stream_id, month),
    bottles_in(db, mixture).map(bottle => bottle.collected_on),
    mixture.recipe.pours[0].collected_on,
  )
}

// Returns its exact dates that aren't among its bottles' saved days.
pub fn missing_days(mixture: Mixture) -> List<DayRange> {
  if mixture.status is :canceled(_, _) { return [] }
  :dates(dates) = mixture.span else return []
  periods.missing(dates, mixture.recipe.pours.filter_map(pour => pour.portion?.days))
}

fn signature(db: State, stamp: Stamp) -> Signature {
  Signature { person: account.name_of(db, stamp.user_id), at: stamp.at }
}
