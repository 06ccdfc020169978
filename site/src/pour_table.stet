// A mixture's pours, beside the flows that they come from.
import fields
import locale
import extra/data_table
import ../../share/measures { Flow }
import ../../share/mixing
import ../../share/recipes { Pour }
import ../../share/shelved { ShelfBottle }
import ./words

// `left_ml` and `short_ml` say how the bottle would stand after its pour.
data Row {
  id: Text,
  day: Text,
  flow: Flow,
  days_counted: Text?,
  counted_flow: Flow,
  share: F64,
  ml: Int,
  left_ml: Int?,
  short_ml: Int,
}

Row is fields.Fields

fn rows_of(pours: [Pour], bottles: [ShelfBottle]) -> List<Row> {
  whole = pours.sum(pour => pour.counted_flow().units)
  pours.map(pour => {
    bottle = bottles.first_where(it => it.id == pour.bottle_id)
    Row {
      id: pour.bottle_id,
      day: words.bottle(pour.collected_on, pour.portion),
      flow: pour.flow,
      days_counted: pour.portion.map(words.days_counted),
      counted_flow: pour.counted_flow(),
      share: F64(pour.counted_flow().units) / F64(whole),
      ml: pour.ml,
      left_ml: bottle.map(it => it.remaining_ml - pour.ml),
      short_ml: bottle.map(it => max(0, pour.ml - it.spare_ml())) else 0,
    }
  })
}

// Every pour has to be on the paper.
const one_page = data_table.Query { page_size: mixing.max_sources }

// Leave out `bottles` if the mixture won't be poured from them as they are now.
pub view PourTable(pours: List<Pour>, bottles: List<ShelfBottle> = [], moved_ids: List<Text> = []) {
  live total_ml = pours.sum(pour => pour.ml)
  live rows = rows_of(pours, bottles)
  live is_month = pours.all(pour => pour.portion is none)
  live columns = [
    data_table.column("day", "Bottle", sortable: false),
    data_table.column("flow", "Flow", sortable: false),
    data_table.column(
      "days_counted",
      "Days counted",
      sortable: false,
      hidden: @is_month,
      numeric: true,
    ),
    data_table.column("counted_flow", "Counted flow", sortable: false, hidden: @is_month),
    data_table.column("share", "Share", sortable: false),
    data_table.column(
      "exact",
      "Exact (mL)",
      numeric: true,
      cell_class: "wide-only",
      has_data: false,
    ),
    data_table.column("ml", "Pour", sortable: false, cell_class: "card-top"),
    data_table.column("left_ml", "Left after", sortable: false, hidden: bottles.is_empty()),
  ]
  live table = data_table.table(@rows, row => row.id, @columns, query: one_page)

  <data_table.Table table={@table} label="Pours" class="pours" class.exact-dates={not @is_month}>
    view cell(row, field) {
      match field {
        "day" => <a href="/bottles/{row.id}">{row.day}</a>
        "flow" => "{words.flow(row.flow)}"
        "days_counted" => "{row.days_counted else ""}"
        "counted_flow" => "{words.flow(row.counted_flow)}"
        "share" => <span class="share">{locale.percent(row.share, decimals: 1)}</span>
        "exact" => <span class="exact muted">
          {locale.number(row.share * F64(@total_ml), decimals: 2)}
        </span>
        "ml" => <strong class="pour">{words.ml(row.ml)}</strong>
        else => <LeftAfter row={row} is_moved={moved_ids.has(row.id)}/>
      }
    }
  </data_table.Table>
  <p class="total">"The pours add up to " <strong>{words.ml(@total_ml)}</strong> "."</p>
}

view LeftAfter(row: Row, is_moved: Bool) {
  <span class="left" class.danger={row.short_ml > 0}>
    if row.short_ml > 0 {
      "{words.ml(row.short_ml)} short"
    } else if row.left_ml is some(left_ml) {
      {words.ml(left_ml)}
    } else if is_moved {
      "Moved"
    } else {
      "Removed"
    }
  </span>
}
