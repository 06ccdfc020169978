// The bottles that have been removed, and the history of each.
import fields
import locale
import time
import extra/data_table { DataTable }
import ../../share/measures { Flow }
import ../../src/removed_bottles { RemovedBottle }
import ./bottle_history { History }
import ./layout { Shell }
import ./words

view RemovedListScreen() at "/removed" in Shell {
  live removed = await Server.removed_bottles.list()

  <title>"Removed bottles"</title>
  <header>
    <hgroup>
      <h1>"Removed bottles"</h1>
      <p>
        "These count for nothing on " <a href="/">"the shelf"</a> ". The latest removal is first."
      </p>
    </hgroup>
  </header>
  if @removed.is_empty() {
    <p class="empty">"No bottle has been removed."</p>
  } else {
    <RemovedTable removed={@removed}/>
  }
}

fn stream_of(bottle: RemovedBottle) -> Text { bottle.stream_name else "Not recorded" }

data Row {
  id: Text,
  day: time.Date,
  stream: Text,
  volume_ml: Int,
  flow: Flow,
  remover: Text,
  at: Moment,
}

Row is fields.Fields

fn row_of(bottle: RemovedBottle) -> Row {
  Row {
    id: bottle.id,
    day: bottle.sample.collected_on,
    stream: stream_of(bottle),
    volume_ml: bottle.sample.volume_ml,
    flow: bottle.sample.flow,
    remover: bottle.removed.person,
    at: bottle.removed.at,
  }
}

view RemovedTable(removed: List<RemovedBottle>) {
  live rows = removed.map(row_of)
  live columns = [
    data_table.column("day", "Collected on"),
    data_table.column("stream", "Stream", filter: true),
    data_table.column("volume_ml", "Volume"),
    data_table.column("flow", "Flow"),
    data_table.column("remover", "Removed by", filter: true),
    data_table.column("at", "Removed on"),
  ]
  live table = data_table.table(@rows, row => row.id, @columns)

  <DataTable table={@table} label="Removed bottles">
    view cell(row, field) {
      match field {
        "day" => <a class="row-link" href="/removed/{row.id}">{locale.date(row.day)}</a>
        "volume_ml" => "{words.ml(row.volume_ml)}"
        "flow" => "{words.flow(row.flow)}"
        "at" => "{locale.date_time(row.at)}"
        else => "{@table.cell_text(row, field)}"
      }
    }
  </DataTable>
}

view RemovedBottleScreen(id: Text) at "/removed/{id}" in Shell {
  live record = await Server.removed_bottles.one(id)
  live sample = @record.bottle.sample

  <title>"The removed bottle of {locale.date(@sample.collected_on)}"</title>
  <header>
    <hgroup>
      <h1>"The removed bottle of {locale.date(@sample.collected_on, :long)}"</h1>
      <p>"Removed by {words.signature(@record.bottle.removed)}"</p>
    </hgroup>
    <a class="button ghost" href="/removed">"All removed bottles"</a>
  </header>
  <dl class="stats">
    <div><dt>"Stream"</dt><dd>{stream_of(@record.bottle)}</dd></div>
    <div><dt>"Collected"</dt><dd>{words.ml(@sample.volume_ml)}</dd></div>
    <div><dt>"The week's flow"</dt><dd>{words.flow(@sample.flow)}</dd></div>
  </dl>
  if not @sample.note.is_blank() { <p class="note">{@sample.note}</p> }
  <h2>"History"</h2>
  <History lines={@record.history}/>
}
