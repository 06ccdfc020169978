// What a researcher should know about a plan, though it doesn't stop them from requesting it.
import ../../share/months
import ../../share/periods
import ../../share/recipes { Pour }
import ../../share/shelved { ShelfBottle }
import ../../src/planning { Choices }
import ./words

pub fn all(choices: Choices, chosen: [ShelfBottle], pours: [Pour]) -> List<Text> {
  too_small = pours.filter(pour => pour.ml == 0 and pour.counted_flow().units > 0)
  contested = pours.filter(pour => is_contested(pour, chosen, choices.wanted))

  var warnings = List<Text>()
  if what_it_lacks(choices, chosen) is some(warning) { warnings.push(warning) }
  if not too_small.is_empty() {
    warnings.push(
      "At this amount, the share from {words.bottles(too_small)} rounds down to nothing."
    )
  }

  if not contested.is_empty() {
    warnings.push(
      "Waiting requests also want water from {words.bottles(contested)}, and there isn't enough for them and this one."
    )
  }

  warnings
}

fn what_it_lacks(choices: Choices, chosen: [ShelfBottle]) -> Text? {
  match try choices.span {
    :month(month) => {
      missing = months.missing_from_mixture(
        month,
        choices.bottles.map(it => it.collected_on),
        chosen.map(it => it.collected_on),
      )
      if missing.is_empty() { return none }
      "This won't stand for the whole month, since it has no bottle for {words.days(missing)}."
    }
    :dates(dates) => {
      missing = periods.missing(dates, chosen.filter_map(it => it.portion?.days))
      if missing.is_empty() { return none }
      "This won't stand for the whole period, since it has no bottle for {words.ranges(missing)}."
    }
  }
}

// Whether the bottle could give this pour, but not as well as those that were requested before.
fn is_contested(pour: Pour, chosen: [ShelfBottle], wanted: [Pour]) -> Bool {
  bottle = chosen.first_where(it => it.id == pour.bottle_id) else return false
  others_ml = wanted.filter(it => it.bottle_id == bottle.id).sum(it => it.ml)
  0 < pour.ml <= bottle.spare_ml() and pour.ml + others_ml > bottle.spare_ml()
}
