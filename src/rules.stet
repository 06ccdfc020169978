// The longer tests that `State.rules` makes of every change. It gives each its name.
import server/saved_state { Tx }
import ./roles { Role }
import ./state { State }

// A new bottle has its stream's usual reserve and all its water, and any other keeps what it had.
pub fn leaves_reserves_and_water(before: State, after: State) -> Bool {
  after.bottles.all_changes(before.bottles, (_, old_bottle, new_bottle) => {
    now = new_bottle else return true
    if old_bottle is some(was) {
      now.reserve_ml == was.reserve_ml
        and now.poured_ml == was.poured_ml
        and now.spilled_ml == was.spilled_ml
    } else {
      now.is_untouched() and after.streams.get(now.stream_id)?.usual_reserve_ml == now.reserve_ml
    }
  })
}

pub fn keeps_used_bottles(before: State, after: State) -> Bool {
  after.bottles.all_changes(before.bottles, (_, old_bottle, new_bottle) => {
    was = old_bottle else return true
    if was.is_untouched() { return true }
    now = new_bottle else return false
    now.poured_ml >= was.poured_ml
      and now.spilled_ml >= was.spilled_ml
      and now.stream_id == was.stream_id
      and now.sample.collected_on == was.sample.collected_on
      and now.sample.volume_ml == was.sample.volume_ml
  })
}

pub fn keeps_history(before: State, after: State, user_id: Str) -> Bool {
  is_only_added_to = after.history.all_changes(before.history, (_, old_entry, new_entry) => {
    old_entry is none and new_entry?.user_id == user_id
  })

  is_only_added_to and after.bottles.all_changes(before.bottles, (id, _, _) => {
    after.history.count_under(id) > before.history.count_under(id)
  })
}

pub fn requests_as_oneself(before: State, after: State, tx: Tx) -> Bool {
  may_request = tx.role < Role.field_staff.rank() or tx.role >= Role.manager.rank()
  after.mixtures.all_new_values(
    before.mixtures,
    mixture => mixture.requested.user_id,
    user_id => may_request and user_id == tx.user_id,
  )
}

pub fn works_from_the_shelf(before: State, after: State) -> Bool {
  after.mixtures.all_new_values(
    before.mixtures,
    mixture => (mixture.stream_id, mixture.recipe),
    ((stream_id, recipe)) => recipe.pours.all(pour => {
      after.bottles.get(pour.bottle_id) is some(bottle)
        and bottle.stream_id == stream_id
        and bottle.sample.flow == pour.flow
    }),
  )
}

pub fn only_a_manager_pours(before: State, after: State, tx: Tx) -> Bool {
  after.mixtures.all_changes(before.mixtures, (_, _, mixture) => {
    some(:poured(stamp)) = mixture?.status else return true
    tx.role >= Role.manager.rank() and stamp.user_id == tx.user_id
  })
}

// Lowering the reserve in the same change doesn't get round this.
pub fn stays_above_reserves(before: State, after: State) -> Bool {
  after.bottles.all_changes(before.bottles, (_, old_bottle, new_bottle) => {
    now = new_bottle else return true
    was = old_bottle else return now.poured_ml == 0
    now.poured_ml <= was.poured_ml or now.remaining_ml() >= max(was.reserve_ml, now.reserve_ml)
  })
}

pub fn takes_exact_pours(before: State, after: State) -> Bool {
  after.mixtures.all_changes(before.mixtures, (_, old_mixture, new_mixture) => {
    mixture = new_mixture else return true
    if mixture.status is not :poured(_) { return true }
    old_mixture?.recipe == mixture.recipe and mixture.recipe.pours.all(pour => {
      before.bottles.get(pour.bottle_id) is some(was)
        and after.bottles.get(pour.bottle_id) is some(now)
        and was.sample.flow == pour.flow
        and was.sample.collected_on == pour.collected_on
        and now.remaining_ml() == was.remaining_ml() - pour.ml
    })
  })
}

// So water can't go missing in a pouring by being written down as a spill or a correction.
pub fn pours_and_nothing_else(before: State, after: State) -> Bool {
  after.mixtures.all_changes(before.mixtures, (_, _, new_mixture) => {
    mixture = new_mixture else return true
    if mixture.status is not :poured(_) { return true }
    after.bottles.all_changes(before.bottles, (id, old_bottle, new_bottle) => {
      (some(was), some(now)) = (old_bottle, new_bottle) else return false
      mixture.recipe.pours.any(pour => pour.bottle_id == id)
        and now.stream_id == was.stream_id
        and now.sample == was.sample
        and now.reserve_ml == was.reserve_ml
        and now.spilled_ml == was.spilled_ml
    })
  })
}

pub fn leaves_others_requests(before: State, after: State, tx: Tx) -> Bool {
  after.mixtures.all_changes(before.mixtures, (_, old_mixture, new_mixture) => {
    was = old_mixture else return true
    was.requested.user_id == tx.user_id
      or (tx.role >= Role.manager.rank() and new_mixture?.recipe.total_ml == was.recipe.total_ml)
  })
}
