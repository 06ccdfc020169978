// Who may do what. Everyone who is signed in was invited to the lab, and may read all of its rows.
// A mutation asks here before it changes one, and doesn't test the user itself.
import calls
import server/backend { Tx, User }
import ./roles
import ./roles { Role }
import ./spills { Spill }
import ./state { Bottle, Mixture, State, Stream }

pub table Action   | refusal: Str {
  log_bottles      | "Only field staff and the lab manager can log, correct or move a bottle."
  request_mixtures | "Only researchers and the lab manager can request a mixture."
  record_pouring   | "Only the lab manager can record a pouring."
  manage_shelf     | "Only the lab manager can change streams and reserves, or record or correct a spill."
  manage_people    | "Only the lab manager can manage people."
}

table may(role: Role, action: Action) -> Bool {
  :manager     | _                 => true
  :field_staff | :log_bottles      => true
  :researcher  | :request_mixtures => true
  _            | _                 => false
}

pub fn allowed(user: User) -> List<Action> {
  Action.all.filter(action => may(roles.with_rank(user.role), action))
}

pub fn permit(tx: Tx, action: Action) {
  if not may(roles.with_rank(tx.role), action) { fail calls.forbidden(action.refusal) }
}

pub fn stream(db: State, id: Str) -> Stream {
  db.streams.get(id) else fail calls.not_found("There's no such stream.")
}

pub fn bottle(db: State, id: Str) -> Bottle {
  db.bottles.get(id)
    else fail calls.not_found("That bottle isn't on the shelf. It may have been removed.")
}

// The ways that a bottle leaves its stream's shelf, and the words for refusing each.
pub table Departure | verb: Str | stays: Str {
  move              | "move"    | "with its stream"
  removal           | "remove"  | "on the record"
}

// A move gives a bottle a usual reserve, as logging it again after a removal would, and only a
// manager may lower one.
pub fn may_move_or_remove(db: State, rank: Int, found: Bottle) -> Bool {
  role = roles.with_rank(rank)
  usual_ml = stream(db, found.stream_id).usual_reserve_ml
  may(role, :log_bottles) and (found.reserve_ml <= usual_ml or may(role, :manage_shelf))
}

// Returns a bottle that the user may take off its stream's shelf.
pub fn bottle_for(db: State, tx: Tx, id: Str, departure: Departure) -> Bottle {
  permit(tx, :log_bottles)
  found = bottle(db, id)
  if not found.is_untouched() {
    fail calls.invalid("Water has left this bottle, so it has to stay {departure.stays}.")
  }

  if not may_move_or_remove(db, tx.role, found) {
    fail calls.forbidden(
      "This bottle keeps more than the usual reserve, so only the lab manager can {departure.verb} it."
    )
  }

  found
}

pub fn spill(db: State, bottle_id: Str, id: Str) -> Spill {
  spills.find(db, bottle_id, id) else fail calls.not_found("There's no such spill.")
}

pub fn mixture(db: State, id: Str) -> Mixture {
  db.mixtures.get(id) else fail calls.not_found("There's no such mixture.")
}

pub fn waiting_mixture(db: State, id: Str) -> Mixture {
  found = mixture(db, id)
  match found.status {
    :waiting => found
    :poured(_) => fail calls.invalid("That mixture has already been poured.")
    :canceled(_, _) => fail calls.invalid("That request has been canceled.")
  }
}

// An update works its pours out again, for the same amount.
pub fn may_cancel_or_update(user_id: Str, rank: Int, request: Mixture) -> Bool {
  request.requested.user_id == user_id or may(roles.with_rank(rank), :record_pouring)
}

pub fn may_change_amount(user_id: Str, request: Mixture) -> Bool {
  request.requested.user_id == user_id
}

// Returns a waiting mixture that the user may cancel or update.
pub fn request_to_change(db: State, tx: Tx, id: Str) -> Mixture {
  request = waiting_mixture(db, id)
  if not may_cancel_or_update(tx.user_id, tx.role, request) {
    fail calls.forbidden(
      "Only the person who requested a mixture, or the lab manager, can do that."
    )
  }

  request
}

pub fn permit_new_amount(tx: Tx, request: Mixture) {
  if not may_change_amount(tx.user_id, request) {
    fail calls.forbidden("Only the person who requested a mixture can change its amount.")
  }
}
