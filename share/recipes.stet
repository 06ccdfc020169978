// A mixture's pours, as they're saved and shown.
import time
import ./measures { Amount, Flow }
import ./mixing
import ./mixing_rules
import ./months
import ./shelved { ShelfBottle }

// It keeps the date and the flow that it was worked out from, which may be corrected later.
pub data Pour { key bottle_id: Text, collected_on: time.Date, flow: Flow, ml: Size }

// No other kind of recipe can be made, saved or sent.
pub data Recipe { total_ml: Amount, pours: List<Pour> }
  where pours.all(pour => pour.ml <= total_ml)
    and pours.sum(pour => pour.ml) == total_ml
    and has_each_bottle_once(pours)
    and follows_the_flows(pours, total_ml)

// A mixture as someone saw it, when they chose to pour, change or cancel it.
pub data Order { key id: Text, recipe: Recipe }

fn has_each_bottle_once(pours: [Pour]) -> Bool {
  claim result == every i in 0..pours.size {
    every j in 0..i { pours[i].bottle_id != pours[j].bottle_id }
  }

  for at, pour in pours {
    invariant every i in 0..at {
      every j in 0..i { pours[i].bottle_id != pours[j].bottle_id }
    }

    if pours[..at].any(earlier => earlier.bottle_id == pour.bottle_id) { return false }
  }

  true
}

// Checks that no milliliter would be better taken from another bottle. This is apart from
// mixing.stet's own working, so that it also covers a recipe that's read from the disk or a call.
fn follows_the_flows(pours: [Pour], total_ml: Amount) -> Bool {
  whole = pours.sum(pour => pour.flow.units)
  shortfalls = pours.map(pour => i128(pour.flow.units) * total_ml - i128(pour.ml) * whole)
  whole > 0 and shortfalls.all(a => shortfalls.all(b => a - b <= whole))
}

// Returns none unless the bottles can give that amount. No bottle may come twice.
pub fn work_out(bottles: [ShelfBottle], total_ml: Amount) -> Recipe? {
  spec chosen = shelved.sources(bottles)
  claim (result is not none)
    == (mixing_rules.all_flow(chosen) > 0 and mixing_rules.is_possible(chosen, total_ml))
  claim if result is some(recipe) {
    recipe.total_ml == total_ml
      and mixing_rules.is_closest(chosen, total_ml, recipe.pours.map(pour => pour.ml))
      and every i, bottle in bottles {
        recipe.pours[i].bottle_id == bottle.id
          and recipe.pours[i].flow == bottle.flow
          and recipe.pours[i].ml <= bottle.spare_ml()
      }
  }

  sources = shelved.sources(bottles)
  if mixing.total_flow(sources) <= 0 { return none }
  amounts = mixing.split(sources, total_ml)
  if mixing.first_short(sources, amounts) is not none { return none }
  Recipe { total_ml, pours: labeled(bottles, amounts) }
}

// The pours for an amount, even if they're more than the bottles can give.
pub fn pours_for(bottles: [ShelfBottle], total_ml: Amount) -> List<Pour> {
  labeled(bottles, mixing.split(shelved.sources(bottles), total_ml))
}

fn labeled(bottles: [ShelfBottle], amounts: [Int]) -> List<Pour> {
  List.filled_by(bottles.size, i => Pour {
    bottle_id: bottles[i].id,
    collected_on: bottles[i].collected_on,
    flow: bottles[i].flow,
    ml: amounts[i],
  })
}

// Says why `work_out` gave none.
pub fn why_not(bottles: [ShelfBottle], total_ml: Amount) -> Text {
  if bottles.is_empty() { return "Choose at least one bottle." }
  sources = shelved.sources(bottles)
  if mixing.total_flow(sources) == 0 {
    return "The stream didn't flow in those weeks, so there's nothing to mix."
  }

  limit = mixing.limit(sources)
  if total_ml > limit.total_ml {
    day = months.written(bottles[limit.bottle].collected_on)
    return "These bottles can make at most {limit.total_ml.with_commas()} mL. Any more would take the bottle of {day} below its reserve."
  }

  short =
    mixing.first_short(sources, mixing.split(sources, total_ml)) else panic("work_out found one")
  day = months.written(bottles[short].collected_on)
  nearest = mixing.largest_up_to(sources, total_ml)
  "At just this amount, rounding would take the bottle of {day} below its reserve. Try {nearest.with_commas()} mL or {limit.total_ml.with_commas()} mL."
}
