// A mixture's pours, as they're saved and shown.
import time
import ./measures { Amount, Flow }
import ./mixing { Limit }
import ./mixing_rules
import ./months
import ./periods { Portion }
import ./shelved { ShelfBottle, can_make, has_flow }

// It keeps the date, the flow and any days that it was worked out from, which may change later.
pub data Pour {
  key bottle_id: Text,
  collected_on: time.Date,
  flow: Flow,
  ml: Size,
  portion: Portion? = none,  // in a mixture for exact dates
}

pub fn Pour.counted_flow(self) -> Flow { @portion?.counted_flow else @flow }

// No other kind of recipe can be made, saved or sent. Its size is tested first, since anyone who is
// signed in can send one, and the last two tests compare each pour with every other.
pub data Recipe { total_ml: Amount, pours: List<Pour> }
  where pours.size <= mixing.max_sources
    and pours.all(pour => pour.ml <= total_ml)
    and pours.sum(pour => pour.ml) == total_ml
    and has_each_bottle_once(pours)
    and follows_the_flows(pours, total_ml)

// A mixture as someone saw it, when they chose to pour, change or cancel it.
pub data Order { key id: Text, recipe: Recipe }

fn has_each_bottle_once(pours: [Pour]) -> Bool {
  claim result == every i in 0..pours.size {
    every j in 0..i { pours[i].bottle_id != pours[j].bottle_id }
  }

  for at, pour in pours {
    invariant every i in 0..at {
      every j in 0..i { pours[i].bottle_id != pours[j].bottle_id }
    }

    if pours[..at].any(earlier => earlier.bottle_id == pour.bottle_id) { return false }
  }

  true
}

// Checks that no milliliter would be better taken from another bottle. This is apart from
// mixing.stet's own working, so that it also covers a recipe that's read from the disk or a call.
inline fn follows_the_flows(pours: [Pour], total_ml: Amount) -> Bool {
  whole = pours.sum(pour => pour.counted_flow().units)
  shortfalls = pours.map(pour => i128(pour.counted_flow().units) * total_ml - i128(pour.ml) * whole)
  whole > 0 and shortfalls.all(a => shortfalls.all(b => a - b <= whole))
}

// There's a pour for each bottle, in order, with its date, flow and portion. They add up to the
// amount, and follow the counted flows as closely as rounding allows.
pub spec fn are_pours_of(bottles: [ShelfBottle], total_ml: Int, pours: [Pour]) -> Bool {
  mixing_rules.is_closest(shelved.sources(bottles), total_ml, pours.map(pour => pour.ml))
    and every i, bottle in bottles {
      pours[i].bottle_id == bottle.id
        and pours[i].collected_on == bottle.collected_on
        and pours[i].flow == bottle.flow
        and pours[i].portion == bottle.portion
    }
}

pub spec fn keeps_reserves(bottles: [ShelfBottle], pours: [Pour]) -> Bool {
  every i, bottle in bottles { pours[i].ml <= bottle.spare_ml() }
}

// Returns none unless the bottles can give that amount. No bottle may come twice.
pub fn work_out(bottles: [ShelfBottle], total_ml: Amount) -> Recipe? {
  require bottles.size <= mixing.max_sources
  require every i in 0..bottles.size {
    every j in 0..i { bottles[i].id != bottles[j].id }
  }

  claim never panics
  claim terminates
  claim (result is not none) == can_make(bottles, total_ml)
  claim if result is some(recipe) {
    recipe.total_ml == total_ml
      and are_pours_of(bottles, total_ml, recipe.pours)
      and keeps_reserves(bottles, recipe.pours)
  }

  // The planner shows `pours_for`, and the server saves this. Even a tie goes the same way in both.
  claim if result is some(recipe) { recipe.pours == pours_for(bottles, total_ml) }

  sources = shelved.sources(bottles)
  if mixing.total_flow(sources) <= 0 { return none }
  amounts = mixing.split(sources, total_ml)
  if mixing.first_short(sources, amounts) is not none { return none }
  Recipe { total_ml, pours: labeled(bottles, amounts) }
}

// The pours for an amount, even if they're more than the bottles can give.
pub fn pours_for(bottles: [ShelfBottle], total_ml: Amount) -> List<Pour> {
  require bottles.size <= mixing.max_sources and mixing.total_flow(shelved.sources(bottles)) > 0
  claim never panics
  claim terminates
  claim are_pours_of(bottles, total_ml, result)
  claim keeps_reserves(bottles, result) == can_make(bottles, total_ml)

  labeled(bottles, mixing.split(shelved.sources(bottles), total_ml))
}

fn labeled(bottles: [ShelfBottle], amounts: [Int]) -> List<Pour> {
  require amounts.size == bottles.size and amounts.all(ml => 0 <= ml <= Size.max_items())

  List.filled_by(bottles.size, i => Pour {
    bottle_id: bottles[i].id,
    collected_on: bottles[i].collected_on,
    flow: bottles[i].flow,
    ml: amounts[i],
    portion: bottles[i].portion,
  })
}

// `short` is the position of a bottle that can't give its pour, and `smaller_ml` is the nearest
// amount below that can be made.
type Refusal =
  | no_bottles
  | no_flow
  | too_much(Limit)
  | rounding(short: Size, smaller_ml: Size, largest_ml: Size)

// It's none if the bottles can make that amount.
fn refusal(bottles: [ShelfBottle], total_ml: Amount) -> Refusal? {
  require bottles.size <= mixing.max_sources
  claim never panics
  claim terminates
  claim (result is none) == can_make(bottles, total_ml)
  claim match result {
    none => true
    some(:no_bottles) => bottles.is_empty()
    some(:no_flow) => not bottles.is_empty() and not has_flow(bottles)
    some(:too_much(limit)) => limit.total_ml < total_ml and shelved.is_limit(bottles, limit)
    some(:rounding(short, smaller_ml, largest_ml)) => shelved.is_too_much_for(
      bottles, short, total_ml,
    )
      and 1 <= smaller_ml < total_ml < largest_ml
      and can_make(bottles, smaller_ml)
      and can_make(bottles, largest_ml)
  }

  if bottles.is_empty() { return :no_bottles }
  limit = shelved.limit_of(bottles) else return :no_flow
  if total_ml > limit.total_ml { return :too_much(limit) }

  sources = shelved.sources(bottles)
  short = try mixing.first_short(sources, mixing.split(sources, total_ml))
  :rounding(short, mixing.largest_up_to(sources, total_ml), limit.total_ml)
}

// Says why `work_out` gave none.
pub fn why_not(bottles: [ShelfBottle], total_ml: Amount) -> Text {
  require bottles.size <= mixing.max_sources
  proved require not can_make(bottles, total_ml)
  claim never panics
  claim terminates

  match refusal(bottles, total_ml) else panic("work_out gave none") {
    :no_bottles => "Choose at least one bottle."
    :no_flow if bottles.any(bottle => bottle.flow.units > 0) =>
      "The counted flows all round to 0 m³, so there's nothing to mix."
    :no_flow => "The stream didn't flow in those weeks, so there's nothing to mix."
    :too_much(limit) => {
      day = months.written(bottles[limit.bottle].collected_on)
      "These bottles can make at most {limit.total_ml.with_commas()} mL. Any more would take the bottle of {day} below its reserve."
    }
    :rounding(short, smaller_ml, largest_ml) => {
      day = months.written(bottles[short].collected_on)
      "At just this amount, rounding would take the bottle of {day} below its reserve. Try {smaller_ml.with_commas()} mL or {largest_ml.with_commas()} mL."
    }
  }
}
