// A bottle as it stands on the shelf, which is how both the page and the server plan with it.
import time
import ./measures { Flow, Milliliters, Note, Volume }
import ./mixing { Limit, Source }

pub data ShelfBottle {
  key id: Text,
  collected_on: time.Date,
  flow: Flow,
  volume_ml: Volume,
  remaining_ml: Milliliters,
  reserve_ml: Milliliters,
  note: Note = "",
}

// What it can give to mixtures. A dry week or a spill can leave a bottle below its reserve.
pub fn ShelfBottle.spare_ml(self) -> Milliliters {
  claim if @remaining_ml > @reserve_ml {
    @remaining_ml - result == @reserve_ml
  } else {
    result == 0
  }

  max(0, @remaining_ml - @reserve_ml)
}

pub fn sources(bottles: [ShelfBottle]) -> List<Source> {
  bottles.map(bottle => Source { flow: bottle.flow, spare_ml: bottle.spare_ml() })
}

// It's none if the stream didn't flow in any of their weeks.
pub fn limit_of(bottles: [ShelfBottle]) -> Limit? {
  chosen = sources(bottles)
  if mixing.total_flow(chosen) > 0 { mixing.limit(chosen) } else { none }
}
