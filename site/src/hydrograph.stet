// A stream's weekly flows, as a bar for each bottle.
import locale
import time { YearMonth }
import ../../share/shelved { ShelfBottle }
import ./words

// The drawing is a unit wide for each day, and the wettest week is 100 high.
pub view Hydrograph(months: List<YearMonth>, bottles: List<ShelfBottle>) {
  first = months.first() else return
  wettest = bottles.max_by(bottle => bottle.flow) else return
  days = months.sum(month => month.last_day().day)

  <figure>
    <figcaption>
      <strong>"Weekly flow"</strong>
      <span class="muted">
        "Wettest: {words.flow(wettest.flow)}, collected {locale.date(wettest.collected_on)}"
      </span>
    </figcaption>
    <svg
      viewBox="-3 0 {days + 6} 100"
      preserveAspectRatio="none"
      role="img"
      aria-label="Weekly flow"
    >
      for bottle in bottles {
        height = 100.0 * F64(bottle.flow.units) / F64(max(1, wettest.flow.units))
        <rect
          x={time.days_between(first.first_day(), bottle.collected_on) - 2}
          y={(100.0 - height).to_fixed(1)}
          width="5"
          height={height.to_fixed(1)}
        >
          <title>"{words.day(bottle.collected_on)}: {words.flow(bottle.flow)}"</title>
        </rect>
      }
    </svg>
    <div class="axis" aria-hidden="true">
      for month in months key "{month}" {
        <span>{locale.month_name(month.month, short: true)}</span>
      }
    </div>
  </figure>
}
