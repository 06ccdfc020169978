// What the server saves, and the rules that it follows. Rows are held in memory, and each change is
// synced to a log on disk before the reply is sent.
import time
import server/members
import server/saved_state
import server/store
import ../share/measures { Flow, Milliliters, Note, Purpose, Reason, Volume }
import ../share/periods { Span }
import ../share/recipes { Recipe }
import ./roles { Role }
import ./rules

// A form shows the message that follows each `where`.
pub type UserName = Text
  where not it.is_blank() and it.char_count() <= 100, "Enter a name of up to 100 characters."

pub type StreamName = Text
  where not it.is_blank() and it.char_count() <= 60, "Enter a name of up to 60 characters."

// Each new bottle from a stream starts with its usual reserve.
pub data Stream { name: StreamName, usual_reserve_ml: Milliliters }

// What field staff write down. `flow` is for the week that the bottle stands for.
pub data Sample { collected_on: time.Date, volume_ml: Volume, flow: Flow, note: Note }

pub data Bottle {
  stream_id: Text,
  sample: Sample,
  reserve_ml: Milliliters,
  poured_ml: Milliliters = 0,
  spilled_ml: Milliliters = 0,  // its spills, as last corrected
} where poured_ml + spilled_ml <= sample.volume_ml

pub fn Bottle.remaining_ml(self) -> Milliliters {
  // The rules and the code both call this, so only this claim would notice a mistake in it.
  claim result + @poured_ml + @spilled_ml == @sample.volume_ml

  @sample.volume_ml - @poured_ml - @spilled_ml
}

pub fn Bottle.is_untouched(self) -> Bool {
  // The rules and the code both call this too.
  claim result == (@remaining_ml() == @sample.volume_ml)

  @poured_ml == 0 and @spilled_ml == 0
}

// A week is known by its Monday. The store refuses a second bottle for a stream's week.
pub data BottleIndexes { week: store.Index<(Text, time.Date)> }

pub BottleIndexes is store.Indexes<Text, Bottle> {
  fn add_keys(edit self, _id: Text, bottle: Bottle) {
    @week.add_unique((bottle.stream_id, bottle.sample.collected_on.monday()))
  }
}

pub type Event =
  | logged(Sample)
  | corrected(was: Sample, now: Sample)
  | reserve_set(ml: Milliliters)
  | spilled(ml: Volume, reason: Reason)
  | poured(ml: Volume, mixture_id: Text)
  | removed  // Only earlier releases wrote this.
  | removed_from(stream_id: Text)
  | spill_corrected(spill_id: Text, was_ml: Milliliters, now_ml: Milliliters, reason: Reason)
  | moved(from_stream_id: Text, to_stream_id: Text, reserve_ml: Milliliters)

pub fn Event.is_removal(self) -> Bool { self is :removed | :removed_from(_) }

// A line of a bottle's history. `remaining_ml` is what was left afterward.
pub data Entry { at: Moment, user_id: Text, event: Event, remaining_ml: Milliliters }

// `spill` has a spill's own line and its corrections, by the key of that line. `removal` has the
// removals in the order that they were made.
pub data HistoryIndexes { spill: store.Index<(Text, Text)>, removal: store.Index<Text> }

pub HistoryIndexes is store.Indexes<(Text, Text), Entry> {
  fn add_keys(edit self, key: (Text, Text), entry: Entry) {
    if entry.event is :spilled(_, _) { @spill.add(key) }
    if entry.event is :spill_corrected(spill_id, _, _, _) { @spill.add((key.0, spill_id)) }
    if entry.event.is_removal() { @removal.add(key.1) }
  }
}

// Who did something, and when.
pub data Stamp { user_id: Text, at: Moment }

pub fn Stamp.of(tx: saved_state.Tx) -> Stamp { Stamp { user_id: tx.user_id, at: tx.now } }

pub type Status = waiting | poured(Stamp) | canceled(by: Stamp, reason: Reason)

pub data Mixture {
  stream_id: Text,
  span: Span,
  purpose: Purpose,
  recipe: Recipe,
  requested: Stamp,
  status: Status = :waiting,
}

pub Mixture is store.Row {
  version = 2

  fn upgrade(take old: MixtureV1) -> Mixture {
    Mixture {
      stream_id: old.stream_id,
      span: :month(old.month),
      purpose: old.purpose,
      recipe: old.recipe,
      requested: old.requested,
      status: old.status,
    }
  }
}

// Earlier releases only had months' mixtures.
data MixtureV1 {
  stream_id: Text,
  month: time.YearMonth,
  purpose: Purpose,
  recipe: Recipe,
  requested: Stamp,
  status: Status = :waiting,
}

pub MixtureV1 is store.Row

// A proof can only match two totals if they add up the same named function.
pub fn poured_from(bottle: Bottle) -> Int { bottle.poured_ml }

fn poured_into(mixture: Mixture) -> Int {
  if mixture.status is :poured(_) { mixture.recipe.total_ml } else { 0 }
}

pub data MixtureIndexes { waiting: store.Index<Text> }  // by stream

pub MixtureIndexes is store.Indexes<Text, Mixture> {
  fn add_keys(edit self, _id: Text, mixture: Mixture) {
    if mixture.status is :waiting { @waiting.add(mixture.stream_id) }
  }
}

// Everyone in the lab may see all of these rows, so none is private.
pub type State {
  // By user id. Show these to others, and not email addresses.
  pub names: store.Table<Text, UserName> = store.Table(),
  pub streams: store.Table<Text, Stream> = store.Table(),
  pub bottles: store.Table<Text, Bottle, store.InMemory, BottleIndexes> = store.Table(),
  pub mixtures: store.Table<Text, Mixture, store.InMemory, MixtureIndexes> = store.Table(),

  // By bottle, oldest first.
  pub history: store.Table<(Text, Text), Entry, store.InMemory, HistoryIndexes> = store.Table(),
}

pub State is store.Tables

pub const database = saved_state.Database<State>.new()

// Users sign in with an email address that they've shown is theirs. Their session is in a cookie.
pub const store_options: saved_state.Options = saved_state.Options {
  members: members.Options {
    token_transport: :cookie,
    names: :confirmed_emails,
    top_role: Role.manager.rank(),  // so that a manager who leaves can be removed by another
  },
}

pub State is saved_state.Stored {
  keeps_members = true
  keeps_jobs = true
  staff_role = Role.manager.rank()  // The lowest rank for an export that takes `Staff`.

  // This runs after every change, and if a rule is broken, nothing is saved. Each `proved require`
  // also has the prover show that no mutation can break its rule.
  fn rules(before: State, after: State, edit tx: saved_state.Tx) {
    State { names, streams, bottles, history: _, mixtures: _ } = after
    is_manager = tx.role >= Role.manager.rank()

    only_own_name = names.all_changes(before.names, (member_id, _, _) => member_id == tx.user_id)
    tx.guard_rule("only a manager can set someone else's name", only_own_name or is_manager)
    tx.guard_rule("a person's new name is plain", rules.gives_plain_names(before, after))
    tx.guard_rule("no person or stream gets another's name", rules.keeps_names_apart(before, after))

    kept_streams = tx.keeps_rule(
      "only a manager adds or edits a stream, and nobody removes one",
      streams.all_changes(before.streams, (_, _, stream) => is_manager and stream is not none),
    )
    proved require kept_streams

    kept_samples = tx.keeps_rule(
      "only field staff and managers log, correct, move or remove a bottle",
      bottles.all_changes(before.bottles, (_, _, _) => tx.role >= Role.field_staff.rank()),
    )
    proved require kept_samples

    kept_reserves = tx.keeps_rule(
      "only a manager changes a reserve, takes water from a bottle or corrects a spill",
      is_manager or rules.leaves_reserves_and_water(before, after),
    )
    proved require kept_reserves

    kept_used_bottles = tx.keeps_rule(
      "poured water stays gone, and a bottle that isn't full keeps its stream, date and volume",
      rules.keeps_used_bottles(before, after),
    )
    proved require kept_used_bottles

    kept_history = tx.keeps_rule(
      "every change to a bottle adds one line to its history, which is never rewritten",
      rules.keeps_history(before, after),
    )
    proved require kept_history

    kept_requests = tx.keeps_rule(
      "only researchers and managers request a mixture, and in their own name",
      rules.requests_as_oneself(before, after, tx),
    )
    proved require kept_requests

    kept_to_the_shelf = tx.keeps_rule(
      "new pours come from their stream's bottles for that month or dates, by their flows, and fit",
      rules.works_from_the_shelf(before, after),
    )
    proved require kept_to_the_shelf

    kept_closed = tx.keeps_rule(
      "a mixture that's been poured or canceled never changes",
      after.mixtures.all_old_rows(before.mixtures, mixture => mixture.status is :waiting),
    )
    proved require kept_closed

    kept_manager_pours = tx.keeps_rule(
      "only a manager records a pouring, and in their own name",
      rules.only_a_manager_pours(before, after, tx),
    )
    proved require kept_manager_pours

    kept_above_reserves = tx.keeps_rule(
      "no pouring takes a bottle below its reserve",
      rules.stays_above_reserves(before, after),
    )
    proved require kept_above_reserves

    kept_exact_pours = tx.keeps_rule(
      "a pouring takes exactly its pours, by streams, flows, dates and days that are current",
      rules.takes_exact_pours(before, after),
    )
    proved require kept_exact_pours

    kept_other_bottles = tx.keeps_rule(
      "a pouring changes no other bottle, and nothing else about its own",
      rules.pours_and_nothing_else(before, after),
    )
    proved require kept_other_bottles

    kept_own_requests = tx.keeps_rule(
      "only its requester changes a request's amount, and only they or a manager change the rest",
      rules.leaves_others_requests(before, after, tx),
    )
    proved require kept_own_requests

    kept_as_requested = tx.keeps_rule(
      "a request stays on the record, with its requester, purpose, month or dates, and bottles",
      rules.keeps_what_was_requested(before, after),
    )
    proved require kept_as_requested

    kept_own_cancels = tx.keeps_rule(
      "whoever cancels a request does so in their own name",
      rules.cancels_as_oneself(before, after, tx),
    )
    proved require kept_own_cancels

    kept_true_history = tx.keeps_rule(
      "a new line of history says just what happened, who did it, when, and what was left",
      rules.writes_true_history(before, after, tx),
    )
    proved require kept_true_history
  }

  // This is also tested on the rows that a new release starts with.
  fn invariants(before: State, after: State, edit checks: saved_state.Checks) {
    kept_water = checks.keeps_rule(
      "all the water that's been poured from bottles is in poured mixtures",
      after.bottles.total_change(before.bottles, poured_from)
        == after.mixtures.total_change(before.mixtures, poured_into),
    )
    proved require kept_water
  }
}

pub fn State.stream_name(self, id: Str) -> Text {
  @streams.get(id)?.name else panic("no stream is ever removed")
}

// ## Changing a bottle
// Each of these also adds a line to its history.

pub fn State.add_bottle(edit self, edit tx: saved_state.Tx, id: Str, bottle: Bottle) {
  @add_entry(edit tx, id, :logged(bottle.sample), bottle.remaining_ml())
  @bottles.insert(id, bottle)
}

pub fn State.put_bottle(edit self, edit tx: saved_state.Tx, id: Str, bottle: Bottle, event: Event) {
  @add_entry(edit tx, id, event, bottle.remaining_ml())
  @bottles.put(id, bottle)
}

pub fn State.remove_bottle(edit self, edit tx: saved_state.Tx, id: Str, bottle: Bottle) {
  @add_entry(edit tx, id, :removed_from(bottle.stream_id), 0)
  @bottles.remove(id)
}

fn State.add_entry(
  edit self,
  edit tx: saved_state.Tx,
  bottle_id: Str,
  event: Event,
  remaining_ml: Milliliters,
) {
  entry = Entry { at: tx.now, user_id: tx.user_id, event, remaining_ml }
  @history.insert((bottle_id, tx.new_id()), entry)
}
