// A bottle as it stands on the shelf, which is how both the page and the server plan with it.
import time
import ./measures { Amount, Flow, Milliliters, Note, Volume }
import ./mixing { Limit, Source }
import ./mixing_rules
import ./periods { Portion }

pub data ShelfBottle {
  key id: Text,
  stream_id: Text,  // so that a move stops a decision that was made before it
  collected_on: time.Date,
  flow: Flow,
  volume_ml: Volume,
  remaining_ml: Milliliters,
  reserve_ml: Milliliters,
  note: Note = "",
  portion: Portion? = none,  // if it's offered for exact dates
}

// In a month's mixture, a bottle counts whole.
pub fn ShelfBottle.counted_flow(self) -> Flow { @portion?.counted_flow else @flow }

// What it can give to mixtures. A dry week or a spill can leave a bottle below its reserve.
pub fn ShelfBottle.spare_ml(self) -> Milliliters {
  claim if @remaining_ml > @reserve_ml {
    @remaining_ml - result == @reserve_ml
  } else {
    result == 0
  }

  max(0, @remaining_ml - @reserve_ml)
}

pub fn sources(bottles: [ShelfBottle]) -> List<Source> {
  // The claims about bottles and the code both call this, so only these would notice a slip in it.
  claim result.size == bottles.size
  claim every i, bottle in bottles {
    result[i].flow == (bottle.portion?.counted_flow else bottle.flow)
      and result[i].spare_ml == bottle.spare_ml()
  }

  bottles.map(bottle => Source { flow: bottle.counted_flow(), spare_ml: bottle.spare_ml() })
}

pub spec fn has_flow(bottles: [ShelfBottle]) -> Bool { mixing_rules.all_flow(sources(bottles)) > 0 }

// Whether some closest rounding of that amount keeps every bottle's reserve.
pub spec fn can_make(bottles: [ShelfBottle], total_ml: Int) -> Bool {
  has_flow(bottles) and mixing_rules.is_possible(sources(bottles), total_ml)
}

// That amount can be made and no larger one can, and a milliliter more is too much for that bottle.
pub spec fn is_limit(bottles: [ShelfBottle], limit: Limit) -> Bool {
  can_make(bottles, limit.total_ml)
    and every larger: Int {
      if larger > limit.total_ml { not can_make(bottles, larger) }
    }
    and is_too_much_for(bottles, limit.bottle, limit.total_ml + 1)
}

// Whether a closest rounding of that amount takes the bottle at that position below its reserve.
pub spec fn is_too_much_for(bottles: [ShelfBottle], at: Size, total_ml: Int) -> Bool {
  at < bottles.size and any pours: List<Int> {
    mixing_rules.is_closest(sources(bottles), total_ml, pours)
      and pours[at] > bottles[at].spare_ml()
  }
}

// It's none if they count for no flow at all.
pub fn limit_of(bottles: [ShelfBottle]) -> Limit? {
  require bottles.size <= mixing.max_sources
  claim never panics
  claim terminates
  claim if result is some(limit) { is_limit(bottles, limit) } else { not has_flow(bottles) }

  // So the largest can always be asked for.
  claim if result is some(limit) and limit.total_ml > 0 { Amount.of(limit.total_ml) is not none }

  chosen = sources(bottles)
  if mixing.total_flow(chosen) > 0 { mixing.limit(chosen) } else { none }
}
