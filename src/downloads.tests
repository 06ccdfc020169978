import server/scenarios { anonymous }
import ./lab { stocked_lab }
import ./main { play }

with scenarios

test "the spreadsheets have every bottle, and just the pours that were made" {
  play(() => {
    lab = stocked_lab()
    lab.pour(lab.request(500))
    _ = lab.request(100)
    lab.spill(1, 12)

    bottle_rows = lab.rosa.get("/bottles.csv").body.lines().map(line => Text(line))
    expect bottle_rows.size == 5
      and bottle_rows[2] == "Bear Brook,2027-02-08,480.0,700,238,12,450,100,"
    pour_rows = lab.rosa.get("/pours.csv").body.lines().map(line => Text(line))
    expect pour_rows.size == 5
      and pour_rows[2].starts_with("Nitrate,rosa,Bear Brook,2027-02,2027-03-01T09:")
    expect pour_rows[2].ends_with(",500,2027-02-08,480.0,238")
    expect anonymous().get(each("/bottles.csv", "/pours.csv")).status() == 401
  })
}
