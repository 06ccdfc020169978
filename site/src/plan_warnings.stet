// What a researcher should know about a plan, though it doesn't stop them from requesting it.
import time { YearMonth }
import ../../share/months
import ../../share/recipes { Pour }
import ../../share/shelved { ShelfBottle }
import ../../src/planning { Choices }
import ./words { days }

pub fn all(month: YearMonth, choices: Choices, chosen: [ShelfBottle], pours: [Pour]) -> List<Text> {
  offered = choices.bottles.map(it => it.collected_on)
  missing = months.missing_from_mixture(month, offered, chosen.map(it => it.collected_on))
  too_small = pours.filter(pour => pour.ml == 0 and pour.flow.units > 0).map(it => it.collected_on)
  contested =
    pours.filter(pour => is_contested(pour, chosen, choices.wanted)).map(it => it.collected_on)

  var warnings = List<Text>()
  if not missing.is_empty() {
    warnings.push(
      "This won't stand for the whole month, since it has no bottle for {days(missing)}."
    )
  }

  if not too_small.is_empty() {
    warnings.push("At this amount, the share from {days(too_small)} rounds down to nothing.")
  }

  if not contested.is_empty() {
    warnings.push(
      "Waiting requests also want water from {days(contested)}, and there isn't enough for them and this one."
    )
  }

  warnings
}

// Whether the bottle could give this pour, but not as well as those that were requested before.
fn is_contested(pour: Pour, chosen: [ShelfBottle], wanted: [Pour]) -> Bool {
  bottle = chosen.first_where(it => it.id == pour.bottle_id) else return false
  others_ml = wanted.filter(it => it.bottle_id == bottle.id).sum(it => it.ml)
  0 < pour.ml <= bottle.spare_ml() and pour.ml + others_ml > bottle.spare_ml()
}
