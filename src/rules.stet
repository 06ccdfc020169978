// The longer tests that `State.rules` makes of every change. It gives each its name.
import server/saved_state { Tx }
import ../share/months
import ../share/periods { Span }
import ../share/recipes { Pour, Recipe }
import ./names
import ./roles { Role }
import ./shelf { Bottles }
import ./spills
import ./state { Bottle, Event, State }

// Someone who already has another kind of name can keep it.
pub fn gives_plain_names(before: State, after: State) -> Bool {
  after.names.all_new_values(before.names, name => copy name, name => names.is_plain(name))
}

// Two people or two streams that already share a name can keep it.
pub fn keeps_names_apart(before: State, after: State) -> Bool {
  people_differ = after.names.all_new_values(
    before.names,
    name => names.key(name),
    key => {
      after.names.all().values().count(name => names.key(name) == key) == 1
    },
  )

  streams_differ = after.streams.all_new_values(
    before.streams,
    it => names.key(it.name),
    key => {
      after.streams.all().values().count(stream => names.key(stream.name) == key) == 1
    },
  )

  people_differ and streams_differ
}

// A new bottle has its stream's usual reserve and all its water, and any other keeps what it had.
// One that's removed would keep at least as much if it were logged again. A move counts as both a
// removal and a logging.
pub fn leaves_reserves_and_water(before: State, after: State) -> Bool {
  after.bottles.all_changes(before.bottles, (_, old_bottle, new_bottle) => {
    match (old_bottle, new_bottle) {
      (some(was), some(now)) if now.stream_id != was.stream_id =>
        keeps_no_extra(after, was) and is_as_new(after, now)
      (some(was), some(now)) => now.reserve_ml == was.reserve_ml
        and now.poured_ml == was.poured_ml
        and now.spilled_ml == was.spilled_ml
      (none, some(now)) => is_as_new(after, now)
      (some(was), none) => keeps_no_extra(after, was)
      (none, none) => true
    }
  })
}

fn is_as_new(db: State, bottle: Bottle) -> Bool {
  bottle.is_untouched() and db.streams.get(bottle.stream_id)?.usual_reserve_ml == bottle.reserve_ml
}

fn keeps_no_extra(db: State, bottle: Bottle) -> Bool {
  db.streams.get(bottle.stream_id) is some(stream) and stream.usual_reserve_ml >= bottle.reserve_ml
}

// Spilled water can come back, but only by a correction that `writes_true_history` accepts.
pub fn keeps_used_bottles(before: State, after: State) -> Bool {
  after.bottles.all_changes(before.bottles, (_, old_bottle, new_bottle) => {
    was = old_bottle else return true
    if was.is_untouched() { return true }
    now = new_bottle else return false
    now.poured_ml >= was.poured_ml
      and now.stream_id == was.stream_id
      and now.sample.collected_on == was.sample.collected_on
      and now.sample.volume_ml == was.sample.volume_ml
  })
}

pub fn keeps_history(before: State, after: State) -> Bool {
  after.history.all_old_rows(before.history, _ => false)
    and after.bottles.all_changes(before.bottles, (id, _, _) => {
      after.history.count_under(id) == before.history.count_under(id) + 1
    })
}

pub fn writes_true_history(before: State, after: State, tx: Tx) -> Bool {
  after.history.all_changes(before.history, ((id, _), _, new_entry) => {
    entry = new_entry else return true
    (was, now) = (before.bottles.get(id), after.bottles.get(id))
    entry.user_id == tx.user_id
      and entry.at == tx.now
      and entry.remaining_ml == (now?.remaining_ml() else 0)
      and is_whole_story(entry.event, was, now)
      and names_its_mixture(entry.event, id, before, after)
      and names_its_spill(entry.event, id, before)
  })
}

// Whether the event happened to the bottle, and nothing else did.
fn is_whole_story(event: Event, old_bottle: Bottle?, new_bottle: Bottle?) -> Bool {
  now = new_bottle else return old_bottle is some(gone) and event == :removed_from(gone.stream_id)
  was = old_bottle else return event == :logged(now.sample) and now.is_untouched()
  var stream_id = was.stream_id, sample = was.sample, reserve_ml = was.reserve_ml
  var poured_ml: Int = was.poured_ml, spilled_ml: Int = was.spilled_ml
  match event {
    :corrected(from, to) if from == was.sample => sample = to
    :reserve_set(ml) => reserve_ml = ml
    :spilled(ml, _) => spilled_ml += ml
    :spill_corrected(_, was_ml, now_ml, _) => spilled_ml += now_ml - was_ml
    :poured(ml, _) => poured_ml += ml
    :moved(from, to, ml) if from == was.stream_id and to != from => {
      stream_id = to
      reserve_ml = ml
    }
    else => return false
  }

  now != was
    and now.stream_id == stream_id
    and now.sample == sample
    and now.reserve_ml == reserve_ml
    and now.poured_ml == poured_ml
    and now.spilled_ml == spilled_ml
}

fn names_its_mixture(event: Event, bottle_id: Str, before: State, after: State) -> Bool {
  :poured(ml, id) = event else return true
  before.mixtures.get(id)?.status is some(:waiting)
    and after.mixtures.get(id) is some(mixture)
    and mixture.status is :poured(_)
    and mixture.recipe.pours.any(pour => pour.bottle_id == bottle_id and pour.ml == ml)
}

// A correction starts from the last amount of one of the bottle's own spills.
fn names_its_spill(event: Event, bottle_id: Str, before: State) -> Bool {
  :spill_corrected(id, was_ml, _, _) = event else return true
  spills.find(before, bottle_id, id)?.lost_ml == was_ml
}

pub fn requests_as_oneself(before: State, after: State, tx: Tx) -> Bool {
  may_request = tx.role < Role.field_staff.rank() or tx.role >= Role.manager.rank()
  after.mixtures.all_new_values(
    before.mixtures,
    mixture => mixture.requested.user_id,
    user_id => may_request and user_id == tx.user_id,
  )
}

pub fn works_from_the_shelf(before: State, after: State) -> Bool {
  after.mixtures.all_new_values(
    before.mixtures,
    mixture => (mixture.stream_id, mixture.span, mixture.recipe),
    ((stream_id, span, recipe)) => recipe.pours.all(pour => {
      after.bottles.get(pour.bottle_id) is some(bottle)
        and bottle.stream_id == stream_id
        and bottle.sample.flow == pour.flow
        and bottle.sample.collected_on == pour.collected_on
        and counts_rightly(after.bottles, stream_id, span, pour)
        and (pour.ml == 0 or bottle.remaining_ml() - pour.ml >= bottle.reserve_ml)
    }),
  )
}

// A month takes a bottle whole, and exact dates take the part of it that's inside them.
pub fn counts_rightly(bottles: Bottles, stream_id: Text, span: Span, pour: Pour) -> Bool {
  match span {
    :month(month) => pour.portion is none and months.is_near(month, pour.collected_on)
    :dates(dates) => pour.portion is not none
      and pour.portion
        == periods.portion(dates, shelf.days_of(bottles, stream_id, pour.collected_on), pour.flow)
  }
}

// Its pours may come in another order, since a bottle's date can be corrected.
pub fn keeps_what_was_requested(before: State, after: State) -> Bool {
  after.mixtures.all_changes(before.mixtures, (_, old_mixture, new_mixture) => {
    was = old_mixture else return true
    now = new_mixture else return false
    now.stream_id == was.stream_id
      and now.span == was.span
      and now.purpose == was.purpose
      and now.requested == was.requested
      and has_bottles_of(now.recipe, was.recipe)
      and has_bottles_of(was.recipe, now.recipe)
  })
}

fn has_bottles_of(recipe: Recipe, other: Recipe) -> Bool {
  other.pours.all(wanted => recipe.pours.any(pour => pour.bottle_id == wanted.bottle_id))
}

pub fn cancels_as_oneself(before: State, after: State, tx: Tx) -> Bool {
  after.mixtures.all_changes(before.mixtures, (_, _, mixture) => {
    some(:canceled(stamp, _)) = mixture?.status else return true
    stamp.user_id == tx.user_id
  })
}

pub fn only_a_manager_pours(before: State, after: State, tx: Tx) -> Bool {
  after.mixtures.all_changes(before.mixtures, (_, _, mixture) => {
    some(:poured(stamp)) = mixture?.status else return true
    tx.role >= Role.manager.rank() and stamp.user_id == tx.user_id
  })
}

// Lowering the reserve in the same change doesn't get round this.
pub fn stays_above_reserves(before: State, after: State) -> Bool {
  after.bottles.all_changes(before.bottles, (_, old_bottle, new_bottle) => {
    now = new_bottle else return true
    was = old_bottle else return now.poured_ml == 0
    now.poured_ml <= was.poured_ml or now.remaining_ml() >= max(was.reserve_ml, now.reserve_ml)
  })
}

pub fn takes_exact_pours(before: State, after: State) -> Bool {
  after.mixtures.all_changes(before.mixtures, (_, old_mixture, new_mixture) => {
    mixture = new_mixture else return true
    if mixture.status is not :poured(_) { return true }
    old_mixture?.recipe == mixture.recipe and mixture.recipe.pours.all(pour => {
      before.bottles.get(pour.bottle_id) is some(was)
        and after.bottles.get(pour.bottle_id) is some(now)
        and was.stream_id == mixture.stream_id
        and was.sample.flow == pour.flow
        and was.sample.collected_on == pour.collected_on
        and has_its_days(before, was.stream_id, pour)
        and now.remaining_ml() == was.remaining_ml() - pour.ml
    })
  })
}

fn has_its_days(db: State, stream_id: Text, pour: Pour) -> Bool {
  saved = pour.portion else return true
  saved.days == shelf.days_of(db.bottles, stream_id, pour.collected_on)
}

// So water can't go missing in a pouring by being written down as a spill or a correction.
pub fn pours_and_nothing_else(before: State, after: State) -> Bool {
  after.mixtures.all_changes(before.mixtures, (_, _, new_mixture) => {
    mixture = new_mixture else return true
    if mixture.status is not :poured(_) { return true }
    after.bottles.all_changes(before.bottles, (id, old_bottle, new_bottle) => {
      (some(was), some(now)) = (old_bottle, new_bottle) else return false
      mixture.recipe.pours.any(pour => pour.bottle_id == id)
        and now.stream_id == was.stream_id
        and now.sample == was.sample
        and now.reserve_ml == was.reserve_ml
        and now.spilled_ml == was.spilled_ml
    })
  })
}

pub fn leaves_others_requests(before: State, after: State, tx: Tx) -> Bool {
  after.mixtures.all_changes(before.mixtures, (_, old_mixture, new_mixture) => {
    was = old_mixture else return true
    was.requested.user_id == tx.user_id
      or (tx.role >= Role.manager.rank() and new_mixture?.recipe.total_ml == was.recipe.total_ml)
  })
}
