import server/scenarios { anonymous, wait }
import ./bottles { Sample }
import ./lab { sample, stocked_lab }
import ./main { play }

with scenarios

test "the spreadsheets have every bottle, and just the pours that were made" {
  play(() => {
    lab = stocked_lab()
    lab.pour(lab.request(500))
    _ = lab.request(100)
    lab.spill(1, 12)

    bottle_rows = lab.rosa.get("/bottles.csv").body.lines().map(line => Text(line))
    expect bottle_rows.size == 5
      and bottle_rows[2] == "Bear Brook,2027-02-08,480.0,700,238,12,450,100,"
    pour_rows = lab.rosa.get("/pours.csv").body.lines().map(line => Text(line))
    expect pour_rows.size == 5
      and pour_rows[2].starts_with("Nitrate,rosa,Bear Brook,2027-02,2027-03-01T09:")
    expect pour_rows[2].ends_with(",500,2027-02-08,480.0,238,,,,,")
    expect anonymous().get(each("/bottles.csv", "/pours.csv")).status() == 401
  })
}

test "each column is under its own heading, and a canceled request has no rows" {
  play(() => {
    lab = stocked_lab()
    _ = lab.log(Sample { ..sample("2027-01-25", 80, 2.5), note: "Ice, thin" })
    (poured, canceled) = (lab.request(500), lab.request(100))
    lab.cancel(canceled)
    wait(24h)
    lab.pour(poured)

    bottle_rows = lab.rosa.get("/bottles.csv").body.lines().map(line => Text(line))
    expect bottle_rows[0].ends_with(
      "stream,collected_on,flow_m3,volume_ml,poured_ml,spilled_ml,remaining_ml,reserve_ml,note"
    )
    expect bottle_rows[1] == `Bear Brook,2027-01-25,2.5,80,0,0,80,100,"Ice, thin"`
    pour_rows = lab.rosa.get("/pours.csv").body.lines().map(line => Text(line))
    expect pour_rows[0].ends_with(
      "purpose,requested_by,stream,month,poured_at,total_ml,collected_on,flow_m3,pour_ml,missing_weeks,first_day,last_day,counted_flow_m3,missing_days"
    )
    expect pour_rows.size == 5 and pour_rows[1].contains(",2027-03-02T09:")
  })
}

test "a spreadsheet won't take a note for a date or a number" {
  play(() => {
    lab = stocked_lab()
    note = each("3-4", "007", "1E5")
    _ = lab.log(Sample { ..sample("2027-01-25", 80, 2.5), note })
    expect lab.rosa.get("/bottles.csv").body.lines()[1].replace(`"`, "")
      == "Bear Brook,2027-01-25,2.5,80,0,0,80,100,'{note}"
  })
}
