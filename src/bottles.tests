import tasks
import server/scenarios { anonymous, kill, start, wait }
import ./lab { empty_lab, sample, stocked_lab }
import ./main { play }

with scenarios

test "a bottle is logged once, even if it's sent again after the server is killed" {
  play(() => {
    lab = empty_lab()
    same_call = lab.finn.with_header("idempotency-key", "k1")
    logging = Server.bottles.log(lab.stream_id, sample("2027-03-01", 900, 12.5))
    id = same_call.send(logging)
    kill()
    start([])
    expect same_call.send(logging) == id and lab.remaining() == [900]
  })
}

test "a stream has one bottle for a week, from Monday to Sunday" {
  play(() => {
    lab = stocked_lab()
    expect lab.log(sample("2027-02-14", 500, 1.0)) fails e
      and e.message == "This stream already has a bottle for that week, collected on Feb 8, 2027."
    _ = lab.log(sample("2027-01-31", 500, 1.0))

    creek = lab.add_stream("Creek", 0)
    _ = creek.log(sample("2027-02-08", 500, 1.0))
    expect lab.remaining() == [500, 1_000, 700, 950, 400]
  })
}

test "of two people who log the same week at once, one succeeds" {
  play(() => {
    simulate(only: [], () => {
      lab = empty_lab()
      people = [copy lab.finn, copy lab.manager]
      logging = Server.bottles.log(lab.stream_id, sample("2027-03-01", 900, 12.5))
      replies = tasks.map_index(2, i => people[i].post_call(logging))
      expect replies.count(reply => reply.status() == 200) == 1 and lab.remaining() == [900]
    })
  })
}

test "a date in the future, or a mistyped year, is refused" {
  play(() => {
    lab = empty_lab()
    expect lab.log(sample(each("2027-03-02", "9999-12-31"), 500, 1.0)) fails e
      and e.message == "That day hasn't come yet."
    expect lab.log(sample("0027-03-01", 500, 1.0)) fails e and e.message == "Check the year."
  })
}

// A scene begins just after 09:00 UTC, and the next day begins in Kiribati at 10:00.
test "a bottle can be dated from 1900 until the day that has just begun somewhere" {
  play(() => {
    lab = empty_lab()
    expect lab.log(sample("1899-12-31", 500, 1.0)) fails e and e.message == "Check the year."
    _ = lab.log(sample("1900-01-01", 500, 1.0))
    wait(55m)
    expect lab.log(sample("2027-03-02", 500, 1.0)) fails e
      and e.message == "That day hasn't come yet."
    wait(5m)
    _ = lab.log(sample("2027-03-02", 500, 1.0))
  })
}

test "a bottle isn't removed if it's been corrected since it was seen" {
  play(() => {
    lab = stocked_lab()
    seen = lab.seen(0)
    lab.correct_flow(0, 110.0)
    expect lab.manager.send(Server.bottles.remove(seen)) fails e and e.code == "changed_elsewhere"
    expect lab.shelved().size == 4
  })
}

test "a researcher or a stranger can't log a bottle" {
  play(() => {
    lab = empty_lab()
    logging = Server.bottles.log(lab.stream_id, sample("2027-03-01", 900, 12.5))
    expect lab.rosa.send(logging) fails e and e.message.contains("Only field staff")
    expect anonymous().send(logging) fails e and e.kind is :signed_out
    expect lab.remaining().is_empty()
  })
}

test "a correction can't move a bottle into another's week, or undo someone else's" {
  play(() => {
    lab = stocked_lab()
    (id, was) = (lab.bottle_ids[0], sample("2027-02-01", 1_000, 120.0))
    clash = Edit.of(was, sample("2027-02-09", 1_000, 120.0))
    expect lab.finn.send(Server.bottles.correct(id, clash)) fails e
      and e.message.contains("that week")
    change = Edit.of(was, sample("2027-02-02", 990, 120.0))
    _ = lab.finn.send(Server.bottles.correct(id, change))
    late = Edit.of(was, sample("2027-02-01", 1_000, 125.0))
    expect lab.manager.send(Server.bottles.correct(id, late)) fails e
      and e.code == "changed_elsewhere"
    expect lab.remaining() == [990, 700, 950, 400]
  })
}

test "once water has left a bottle, only its flow and its note can change" {
  play(() => {
    lab = stocked_lab()
    lab.spill(0, 10)
    locked = each(sample("2027-02-01", 5, 120.0), sample("2027-02-02", 1_000, 120.0))
    expect lab.correct(0, _ => copy locked) fails e
      and e.message.contains("only its flow and its note")
    expect lab.remove(0) fails e and e.message.contains("stay on the record")
    lab.correct_flow(0, 7.5)
    expect lab.shelved()[0].flow == 7.5 and lab.remaining()[0] == 990
  })
}

test "a spill can take the reserve but no more than is there, and isn't recorded twice" {
  play(() => {
    lab = stocked_lab()
    expect lab.spill(3, 401) fails e and e.message == "It has only 400 mL."
    spilling = Server.bottles.record_spill(lab.seen(3), 150, "Cracked")
    lab.manager.send(spilling)
    expect lab.manager.send(spilling) fails e and e.code == "changed_elsewhere"
    lab.spill(3, 250)
    expect lab.remaining() == [1_000, 700, 950, 0]
  })
}

test "each role is refused what it may not do to a bottle" {
  play(() => {
    lab = stocked_lab()
    (id, seen) = (lab.bottle_ids[0], lab.seen(0))
    for person in [copy lab.finn, copy lab.rosa] {
      expect person.send(Server.bottles.set_reserve(id, Edit.of(100, 0))) fails e
        and e.kind is :forbidden
      expect person.send(Server.bottles.record_spill(seen, 5, "Oops")) fails e
        and e.kind is :forbidden
    }

    change = Edit.of(sample("2027-02-01", 1_000, 120.0), sample("2027-02-01", 2_000, 120.0))
    expect lab.rosa.send(Server.bottles.correct(id, change)) fails e and e.kind is :forbidden
    expect lab.rosa.send(Server.bottles.remove(seen)) fails e and e.kind is :forbidden
  })
}

test "field staff can't drop a raised reserve by removing its bottle and logging it again" {
  play(() => {
    lab = stocked_lab()
    _ = lab.manager.send(Server.bottles.set_reserve(lab.bottle_ids[1], Edit.of(100, 650)))
    removing = Server.bottles.remove(lab.seen(1))
    expect lab.finn.send(removing) fails e
      and e.message
        == "This bottle keeps more than the usual reserve, so only the lab manager can remove it."
    expect lab.shelved()[1].reserve_ml == 650
    lab.manager.send(removing)
    expect lab.remaining() == [1_000, 950, 400]
  })
}
