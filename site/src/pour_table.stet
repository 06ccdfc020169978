// A mixture's pours, beside the flows that they come from.
import fields
import locale
import time
import extra/data_table
import ../../share/measures { Flow }
import ../../share/recipes { Pour }
import ../../share/shelved { ShelfBottle }
import ./words

// `left_ml` and `short_ml` say how the bottle would stand after its pour.
data Row { id: Text, day: time.Date, flow: Flow, share: F64, ml: Int, left_ml: Int?, short_ml: Int }

Row is fields.Fields

fn rows_of(pours: [Pour], bottles: [ShelfBottle]) -> List<Row> {
  whole = pours.sum(pour => pour.flow.units)
  pours.map(pour => {
    bottle = bottles.first_where(it => it.id == pour.bottle_id)
    Row {
      id: pour.bottle_id,
      day: pour.collected_on,
      flow: pour.flow,
      share: F64(pour.flow.units) / F64(whole),
      ml: pour.ml,
      left_ml: bottle.map(it => it.remaining_ml - pour.ml),
      short_ml: bottle.map(it => max(0, pour.ml - it.spare_ml())) else 0,
    }
  })
}

// Leave out `bottles` if the mixture won't be poured from them as they are now.
pub view PourTable(pours: List<Pour>, bottles: List<ShelfBottle> = []) {
  live total_ml = pours.sum(pour => pour.ml)
  live rows = rows_of(pours, bottles)
  live columns = [
    data_table.column("day", "Bottle", sortable: false),
    data_table.column("flow", "Flow", sortable: false),
    data_table.column("share", "Share", sortable: false),
    data_table.column(
      "exact",
      "Exact (mL)",
      numeric: true,
      cell_class: "wide-only",
      has_data: false,
    ),
    data_table.column("ml", "Pour", sortable: false, cell_class: "card-top"),
    data_table.column("left_ml", "Left after", sortable: false, hidden: bottles.is_empty()),
  ]
  live table = data_table.table(@rows, row => row.id, @columns)

  <data_table.Table table={@table} label="Pours" class="pours">
    view cell(row, field) {
      match field {
        "day" => <a href="/bottles/{row.id}">{words.day(row.day)}</a>
        "flow" => "{words.flow(row.flow)}"
        "share" => <span class="share">{locale.percent(row.share, decimals: 1)}</span>
        "exact" => <span class="exact muted">
          {locale.number(row.share * F64(@total_ml), decimals: 2)}
        </span>
        "ml" => <strong class="pour">{words.ml(row.ml)}</strong>
        else => <LeftAfter row={row}/>
      }
    }
  </data_table.Table>
  <p class="total">"The pours add up to " <strong>{words.ml(@total_ml)}</strong> "."</p>
}

view LeftAfter(row: Row) {
  <span class="left" class.danger={row.short_ml > 0}>
    if row.short_ml > 0 {
      "{words.ml(row.short_ml)} short"
    } else if row.left_ml is some(left_ml) {
      {words.ml(left_ml)}
    } else {
      "Removed"
    }
  </span>
}
