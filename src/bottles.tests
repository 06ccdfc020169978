import tasks
import server/scenarios { anonymous, kill, start }
import ./lab { empty_lab, sample, stocked_lab }
import ./main { play }
import ./streams { StreamDetails }

with scenarios

test "a bottle is logged once, even if it's sent again after the server is killed" {
  play(() => {
    lab = empty_lab()
    same_call = lab.finn.with_header("idempotency-key", "k1")
    logging = Server.bottles.log(lab.stream_id, sample("2027-03-01", 900, 12.5))
    id = same_call.send(logging)
    kill()
    start([])
    expect same_call.send(logging) == id and lab.remaining() == [900]
  })
}

test "a stream has one bottle for a week, from Monday to Sunday" {
  play(() => {
    lab = stocked_lab()
    expect lab.log(sample("2027-02-14", 500, 1.0)) fails e
      and e.message == "This stream already has a bottle for that week, collected on Feb 8, 2027."
    _ = lab.log(sample("2027-01-31", 500, 1.0))

    creek =
      lab.manager.send(Server.streams.add(StreamDetails { name: "Creek", usual_reserve_ml: 0 }))
    _ = lab.finn.send(Server.bottles.log(creek, sample("2027-02-08", 500, 1.0)))
    expect lab.remaining() == [500, 1_000, 700, 950, 400]
  })
}

test "of two people who log the same week at once, one succeeds" {
  play(() => {
    simulate(only: [], () => {
      lab = empty_lab()
      people = [copy lab.finn, copy lab.manager]
      logging = Server.bottles.log(lab.stream_id, sample("2027-03-01", 900, 12.5))
      replies = tasks.map_index(2, i => people[i].post_call(logging))
      expect replies.count(reply => reply.status() == 200) == 1 and lab.remaining() == [900]
    })
  })
}

test "a date in the future, or a mistyped year, is refused" {
  play(() => {
    lab = empty_lab()
    expect lab.log(sample(each("2027-03-02", "9999-12-31"), 500, 1.0)) fails e
      and e.message == "That day hasn't come yet."
    expect lab.log(sample("0027-03-01", 500, 1.0)) fails e and e.message == "Check the year."
  })
}

test "a researcher or a stranger can't log a bottle" {
  play(() => {
    lab = empty_lab()
    logging = Server.bottles.log(lab.stream_id, sample("2027-03-01", 900, 12.5))
    expect lab.rosa.send(logging) fails e and e.message.contains("Only field staff")
    expect anonymous().send(logging) fails e and e.kind is :signed_out
    expect lab.remaining().is_empty()
  })
}
