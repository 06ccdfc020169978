import calls
import server/access_test { Customer }
import server/scenarios { anonymous }
import server/two_worlds
import ./account { joined, signed_in }
import ./lab { Lab, dates, february, sample }
import ./main { play }
import ./people { invited }
import ./planning
import ./streams { StreamDetails }
import ./shelf

// This fails if a user can see or change what's another's, or use what's only for managers. It
// finds each export by itself, so list here whatever the whole lab is meant to share.
test "each route keeps users apart" with scenarios {
  set_time_limit(5m)
  access_test.run(play, set_up_users, [
    :shared("/bottles.csv"),
    :shared("/pours.csv"),
    :shared("/_calls/account/join"),
    :shared("/_calls/reset/*"),
    :shared("/_calls/bottle_record/one"),
    :shared("/_calls/bottles/*"),
    :shared("/_calls/mixtures/*"),
    :shared("/_calls/planning/*"),
    :shared("/_calls/removed_bottles/*"),
    :shared("/_calls/shelf/*"),
    :shared("/_calls/streams/list"),
  ])
}

// The test above lets a `:shared` route send anything. This one plays a scene twice, changing only
// a secret, and fails if any route then sends an outsider something different.
test "only a manager can tell what a member's email address is" with scenarios {
  set_time_limit(5m)
  two_worlds.run(play, worlds => {
    (manager, (bo, _)) = (signed_in("manager"), invited("bo"))
    stream_id =
      manager.send(Server.streams.add(StreamDetails { name: "Brook", usual_reserve_ml: 0 }))
    _ = worlds.secretly_either(
      owner: manager,
      outsiders: [bo, invited("finn", :field_staff).0, anonymous()],
      () => manager.post_call(Server.people.invite("Ann", "ann@example.com", :researcher)),
      () => manager.post_call(Server.people.invite("Ann", "amy@example.com", :researcher)),
    )
    _ = bo.send(Server.planning.choices(stream_id, :month(february)))
  })
}

// What each role may use is listed after `except`, so that a route that's added later is refused.
const for_everyone = """
  /_calls/account/* /_calls/reset/* /_calls/session /_calls/sign_out /_calls/streams/list
  /_calls/shelf/year /_calls/bottle_record/one /_calls/planning/choices /_calls/mixtures/*
  /_calls/removed_bottles/*
  """

const for_visitors = """
  /_calls/account/join /_calls/account/sign_in /_calls/reset/* /_calls/session /_calls/sign_out
  """

const downloads = "/bottles.csv /pours.csv"
const for_field_staff = """
  /_calls/bottles/log /_calls/bottles/correct /_calls/bottles/move /_calls/bottles/remove
  """

const for_researchers = "/_calls/planning/request /_calls/requests/*"

// This is called for each of two users, on one server. If the test can't make an export work, it
// prints a line to add here, and a release waits for that.
fn set_up_users(name: Str) -> Customer {
  (researcher, signed_out, manager) = (joined(name), joined("old-{name}"), signed_in("manager"))
  expect signed_out.post("/_calls/sign_out", "").status() == 204
  ((collector, _), (leaver, leaver_id)) =
    (invited("field-{name}", :field_staff), invited("left-{name}", :manager))
  (disabled, disabled_id) = invited("gone-{name}", :manager)
  manager.send(Server.people.set_disabled(disabled_id, true))
  stream_id =
    manager.send(Server.streams.add(StreamDetails { name: "{name} brook", usual_reserve_ml: 100 }))
  var lab = Lab { manager, finn: collector, rosa: researcher, stream_id }
  lab.bottle_ids = [
    lab.log(sample("2027-02-01", 1_000, 120.0)),
    lab.log(sample("2027-02-08", 700, 480.0)),
  ]
  _ = [lab.log(sample("2027-02-15", 950, 300.0)), lab.request(20)]
  lab.pour(lab.request(10))
  _ = lab.request_for(dates("2027-02-01", "2027-02-10"), 10)
  lab.spill(0, 30)
  lab.correct_spill(0, 0, 3)
  lab.bottle_ids.push(lab.log(sample("2027-02-22", 400, 110.0)))
  creek = lab.add_stream("{name} creek", 150)
  lab.move(creek.log(sample("2027-03-01", 400, 110.0)), stream_id)
  lab.remove(2)
  _ = researcher.send(Server.shelf.year(lab.stream_id, february))
  Customer {
    people: [copy researcher, copy collector],
    staff: [copy manager],  // They may see every user's data.
    staff_only: [
      "/_calls/people/*",
      "/_calls/pouring/*",
      "/_calls/streams/add",
      "/_calls/streams/update",
      "/_calls/bottles/set_reserve",
      "/_calls/bottles/record_spill",
      "/_calls/bottles/correct_spill",
    ],
    refused: [
      (signed_out, "{downloads} /_calls/* except {for_visitors}"),
      (disabled, "{downloads} /_calls/* except {for_visitors}"),  // `leavers` skips what's shared.
      (researcher, "/_calls/* except {for_everyone} {for_researchers}"),
      (collector, "/_calls/* except {for_everyone} {for_field_staff}"),
    ],
    leavers: [(leaver, manager.new_call(Server.people.set_disabled(leaver_id, true)))],
  }
}
