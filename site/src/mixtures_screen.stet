// The requests that are waiting to be poured, and the record of those that no longer are.
import fields
import locale
import time
import extra/data_table { DataTable }
import ../../src/mixtures { Stage, Summary }
import ./layout { DownloadLink, Shell }
import ./warnings
import ./words

view MixturesScreen() at "/mixtures" in Shell {
  live everything = await Server.mixtures.list()
  live waiting = @everything.filter(mixture => mixture.closed is none)
  live closed = @everything.filter(mixture => mixture.closed is not none)

  <title>"Mixtures"</title>
  <header>
    <hgroup>
      <h1>"Mixtures"</h1>
      <p>"To request one, choose a month or exact dates on " <a href="/">"the shelf"</a> "."</p>
    </hgroup>
    if not @closed.is_empty() { <DownloadLink href="/pours.csv"/> }
  </header>
  <h2>"Waiting to be poured"</h2>
  if @waiting.is_empty() {
    <p class="empty">"Nothing is waiting."</p>
  } else {
    <ul class="queue">
      for mixture in @waiting { <li><WaitingCard mixture={mixture}/></li> }
    </ul>
  }
  if not @closed.is_empty() {
    <h2>"Poured and canceled"</h2>
    <ClosedTable closed={@closed}/>
  }
}

table tone(stage: Stage) -> Literal {
  :ready    => "primary"
  :blocked  => "warning"
  :poured   => "success"
  :canceled => ""
}

pub view StageBadge(stage: Stage) {
  <span class="badge {tone(stage)}">{words.stage(stage)}</span>
}

view PartialBadge(mark: Text) { <span class="badge warning partial">{mark}</span> }

view WaitingCard(mixture: Summary) {
  <a class="card" href="/mixtures/{mixture.id}" aria-label={mixture.purpose}>
    <h3>{mixture.purpose}</h3>
    <StageBadge stage={mixture.stage}/>
    <p>"{words.ml(mixture.total_ml)} of {mixture.stream_name}, {words.span(mixture.span)}"</p>
    if warnings.partial_mark(mixture) is some(mark) { <PartialBadge mark={mark}/> }
    if mixture.is_contested {
      <span class="badge warning contested">"Not enough for all"</span>
    }
    <small class="muted">"Requested by {words.signature(mixture.requested)}"</small>
  </a>
}

data Row {
  id: Text,
  purpose: Text,
  stream: Text,
  first_day: time.Date,
  span: Text,
  partial_mark: Text?,
  total_ml: Int,
  requester: Text,
  status: Text,
  stage: Stage,
  closed_at: Moment?,
}

Row is fields.Fields

fn row_of(mixture: Summary) -> Row {
  Row {
    id: mixture.id,
    purpose: mixture.purpose,
    stream: mixture.stream_name,
    first_day: match mixture.span {
      :month(month) => month.first_day()
      :dates(dates) => dates.first
    },
    span: words.span(mixture.span),
    partial_mark: warnings.partial_mark(mixture),
    total_ml: mixture.total_ml,
    requester: mixture.requested.person,
    status: words.stage(mixture.stage),
    stage: mixture.stage,
    closed_at: mixture.closed?.at,
  }
}

view ClosedTable(closed: List<Summary>) {
  live rows = closed.map(row_of)
  live has_dates = closed.any(mixture => mixture.span is :dates(_))
  live columns = [
    data_table.column("purpose", "Purpose", cell_class: "wrap"),
    data_table.column("stream", "Stream", filter: true),
    data_table.column(
      "first_day",
      if @has_dates { "Month or dates" } else { "Month" },
      also_shows: ["span"],
    ),
    data_table.column("total_ml", "Amount"),
    data_table.column("requester", "Requested by", filter: true),
    data_table.column("status", "Status", filter: true, cell_class: "card-top"),
    data_table.column("closed_at", "On"),
  ]
  live table = data_table.table(@rows, row => row.id, @columns, default_sort: "-closed_at")

  <DataTable table={@table} label="Poured and canceled mixtures">
    view cell(row, field) {
      match field {
        "purpose" => {
          <a class="row-link" href="/mixtures/{row.id}">{row.purpose}</a>

          // This is the one column that can't be hidden.
          if row.partial_mark is some(mark) { " " <PartialBadge mark={mark}/> }
        }
        "first_day" => "{row.span}"
        "total_ml" => "{words.ml(row.total_ml)}"
        "status" => <StageBadge stage={row.stage}/>
        "closed_at" => if row.closed_at is some(at) { {locale.moment_date(at)} }
        else => "{@table.cell_text(row, field)}"
      }
    }
  </DataTable>
}
