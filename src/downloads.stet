// The lab's records as spreadsheets, for analysis elsewhere.
import csv
import server/backend
import server/http { Request, SignedIn }
import server/sheets
import server/verbs { Verbs }
import ./account
import ./mixtures
import ./state { database, State }

pub fn add_routes(edit router: backend.Router) {
  router.read("GET /bottles.csv", (_caller: SignedIn<Text>, request: Request) => {
    database.read(request, db => sheets.download("bottles.csv", bottle_sheet(db)))
  })

  router.read("GET /pours.csv", (_caller: SignedIn<Text>, request: Request) => {
    database.read(request, db => sheets.download("pours.csv", pour_sheet(db)))
  })
}

fn bottle_sheet(db: State) -> csv.Writer {
  var sheet = csv.Writer.for_people(',', [
    :words, :general, :general, :general, :general, :general, :general, :general, :words,
  ])
  sheet.write_row([
    "stream", "collected_on", "flow_m3", "volume_ml", "poured_ml", "spilled_ml", "remaining_ml",
    "reserve_ml", "note",
  ])
  for row in db.bottles.all_by(it => it.week) {
    bottle = row.value()
    sheet.write_row([
      db.stream_name(bottle.stream_id),
      "{bottle.sample.collected_on}",
      "{bottle.sample.flow}",
      "{bottle.sample.volume_ml}",
      "{bottle.poured_ml}",
      "{bottle.spilled_ml}",
      "{bottle.remaining_ml()}",
      "{bottle.reserve_ml}",
      bottle.sample.note,
    ])
  }

  sheet
}

// It has a row for each bottle of each mixture that has been poured.
fn pour_sheet(db: State) -> csv.Writer {
  var sheet = csv.Writer.for_people(',', [:words, :words, :words])
  sheet.write_row([
    "purpose", "requested_by", "stream", "month", "poured_at", "total_ml", "collected_on",
    "flow_m3", "pour_ml", "missing_weeks", "first_day", "last_day", "counted_flow_m3",
    "missing_days",
  ])
  for row in db.mixtures.all() {
    mixture = row.value()
    :poured(stamp) = mixture.status else continue
    missing_weeks = mixtures.missing_weeks(db, mixture).map(day => "{day}").join(" ")
    missing_days = mixtures.missing_days(mixture).map(gap => "{gap.first}/{gap.last}").join(" ")
    (month, first_day, last_day): (Text, Text, Text) = match mixture.span {
      :month(whole) => ("{whole}", "", "")
      :dates(dates) => ("", "{dates.first}", "{dates.last}")
    }

    for pour in mixture.recipe.pours {
      sheet.write_row([
        mixture.purpose,
        account.name_of(db, mixture.requested.user_id),
        db.stream_name(mixture.stream_id),
        month,
        "{stamp.at}",
        "{mixture.recipe.total_ml}",
        "{pour.collected_on}",
        "{pour.flow}",
        "{pour.ml}",
        missing_weeks,
        first_day,
        last_day,
        if pour.portion is some(portion) { "{portion.counted_flow}" } else { "" },
        missing_days,
      ])
    }
  }

  sheet
}
