// What people should know about a plan or a request, though it stops nothing.
import time { Date }
import ../../share/months
import ../../share/periods { DayRange }
import ../../share/recipes { Pour }
import ../../share/shelved { ShelfBottle }
import ../../src/mixtures { Sheet, Summary }
import ../../src/planning { Choices }
import ./words

// The page works these out, since a plan changes with every tick.
pub fn for_plan(choices: Choices, chosen: [ShelfBottle], pours: [Pour]) -> List<Text> {
  too_small = pours.filter(pour => pour.ml == 0 and pour.counted_flow().units > 0)
  crowded = pours.filter(pour => fits_only_alone(pour, chosen, choices.wanted))
  lacks = match choices.span {
    none => none
    some(:month(month)) => {
      offered = choices.bottles.map(it => it.collected_on)
      missing = months.missing_from_mixture(month, offered, chosen.map(it => it.collected_on))
      lacks_weeks("won't", missing)
    }
    some(:dates(dates)) =>
      lacks_days("won't", periods.missing(dates, chosen.filter_map(it => it.portion?.days)))
  }

  [lacks, rounds_to_nothing(too_small), not_enough("Waiting requests", crowded)].filter_map(
    warning => copy warning
  )
}

// Whether the bottle could give this pour, but not as well as those that were requested before. One
// that couldn't give it anyway is left to the refusal.
fn fits_only_alone(pour: Pour, chosen: [ShelfBottle], wanted: [Pour]) -> Bool {
  bottle = chosen.first_where(it => it.id == pour.bottle_id) else return false
  others_ml = wanted.filter(it => it.bottle_id == bottle.id).sum(it => it.ml)
  0 < pour.ml <= bottle.spare_ml() and pour.ml + others_ml > bottle.spare_ml()
}

// The server has worked these out.
pub fn for_sheet(sheet: Sheet) -> List<Text> {
  [
    lacks_weeks("doesn't", sheet.summary.missing_weeks),
    lacks_days("doesn't", sheet.summary.missing_days),
    not_enough("Other waiting requests", sheet.contested),
  ].filter_map(warning => copy warning)
}

// What the list says of a mixture. It's none if that lacks nothing.
pub fn partial_mark(mixture: Summary) -> Text? {
  if not mixture.missing_days.is_empty() { return "Partial period" }
  if mixture.missing_weeks.is_empty() { none } else { "Partial month" }
}

// ## The sentences
// Each is none if it has nothing to name.

fn lacks_weeks(verb: Str, missing: [Date]) -> Text? {
  if missing.is_empty() { return none }
  "This {verb} stand for the whole month, since it has no bottle for {words.days(missing)}."
}

fn lacks_days(verb: Str, missing: [DayRange]) -> Text? {
  if missing.is_empty() { return none }
  "This {verb} stand for the whole period, since it has no bottle for {words.ranges(missing)}."
}

fn rounds_to_nothing(pours: [Pour]) -> Text? {
  if pours.is_empty() { return none }
  "At this amount, the share from {words.bottles(pours)} rounds down to nothing."
}

fn not_enough(rivals: Str, pours: [Pour]) -> Text? {
  if pours.is_empty() { return none }
  "{rivals} also want water from {words.bottles(pours)}, and there isn't enough for them and this one."
}
