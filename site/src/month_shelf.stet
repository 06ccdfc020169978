// One month's bottles on a plank, and the largest mixture that they make together.
import locale
import time { Date, YearMonth }
import ../../share/months
import ../../share/shelved { ShelfBottle }
import ./bottle_drawing { BottleDrawing, MissingBottle }
import ./words

// A place on the plank. It has no bottle if that week was missed, or is still to come.
data Place { day: Date, bottle: ShelfBottle? }

fn places(month: YearMonth, bottles: [ShelfBottle]) -> List<Place> {
  own = bottles.filter(bottle => bottle.collected_on.year_month() == month)
  gaps = months.uncovered_days(month, bottles.map(bottle => bottle.collected_on))
  filled = own.map(bottle => Place { day: bottle.collected_on, bottle })
  (filled + gaps.map(day => Place { day, bottle: none })).sorted_by(place => place.day)
}

// `bottles` may have other months' too.
pub view MonthShelf(stream_id: Text, month: YearMonth, bottles: List<ShelfBottle>, full_ml: Int) {
  var today = words.today()
  live own = bottles.filter(bottle => bottle.collected_on.year_month() == month)
  live limit = shelved.limit_of(@own)

  <section class="card month" aria-label={words.month(month)}>
    <header>
      <h2>{words.month(month)}</h2>
      <a
        class="button small"
        href="/plan/{stream_id}/{month}"
        aria-label="Plan a mixture for {words.month(month)}"
      >
        "Plan a mixture"
      </a>
    </header>
    <ul class="plank">
      for place in places(month, bottles) key "{place.day}" {
        <li>
          if place.bottle is some(bottle) {
            <a
              class="place"
              href="/bottles/{bottle.id}"
              aria-label="Bottle of {locale.date(place.day)}, {words.ml(bottle.remaining_ml)}"
            >
              <BottleDrawing bottle={bottle} full_ml={full_ml}/>
              <strong>{words.day(place.day)}</strong>
              <span>{words.ml(bottle.remaining_ml)}</span>
              <small>{words.flow(bottle.flow)}</small>
            </a>
          } else {
            <div class="place muted">
              <MissingBottle/>
              <strong>{words.day(place.day)}</strong>
              <span>
                if place.day < @today { "No bottle" } else { "To come" }
              </span>
            </div>
          }
        </li>
      }
    </ul>
    <p class="limit">
      if @limit is some(limit) {
        "Makes up to "
        <strong>{words.ml(limit.total_ml)}</strong>
        ", limited by {words.day(@own[limit.bottle].collected_on)}"
      } else {
        "The stream didn't flow, so there's nothing to mix."
      }
    </p>
  </section>
}
