import calls { Edit }
import tasks
import server/scenarios { anonymous, kill, start }
import ./bottles
import ./lab { sample, stocked_lab }
import ./main { play }
import ./people { invited }
import ./requests

with scenarios

test "a pouring lowers each bottle by its pour, once, and that outlasts a restart" {
  play(() => {
    lab = stocked_lab()
    order = lab.order(lab.request(500))
    lab.manager.send(Server.pouring.record(order))
    kill()
    start([])
    expect lab.manager.send(Server.pouring.record(order)) fails e
      and e.message == "That mixture has already been poured."
    expect lab.remaining() == [941, 462, 801, 346]
  })
}

test "the largest mixture leaves the limiting bottle at just its reserve" {
  play(() => {
    lab = stocked_lab()
    lab.pour(lab.request(1_263))
    expect lab.remaining() == [850, 100, 575, 262]
  })
}

test "only a manager records a pouring" {
  play(() => {
    lab = stocked_lab()
    recording = Server.pouring.record(lab.order(lab.request(500)))
    for person in [copy lab.rosa, copy lab.finn] {
      expect person.send(recording) fails e
        and e.message == "Only the lab manager can record a pouring."
    }

    expect anonymous().send(recording) fails e and e.kind is :signed_out
    expect lab.remaining() == [1_000, 700, 950, 400]
  })
}

test "if the last bottle is a milliliter short, nothing is taken from any" {
  play(() => {
    lab = stocked_lab()
    id = lab.request(500)
    lab.spill(3, 247)
    expect lab.pour(id) fails e
      and e.message
        == "Nothing was recorded. The bottle of Feb 22, 2027 would fall below its reserve: it can spare 53 mL, and this needs 54 mL."
    expect lab.remaining() == [1_000, 700, 950, 153]

    _ = lab.manager.send(Server.bottles.set_reserve(lab.bottle_ids[3], Edit.of(100, 99)))
    lab.pour(id)
    expect lab.remaining() == [941, 462, 801, 99]
  })
}

test "nothing is poured by a flow that has been corrected, or from a bottle that's gone" {
  play(() => {
    lab = stocked_lab()
    id = lab.request(500)
    lab.correct_flow(0, 110.0)
    lab.remove(2)
    expect lab.pour(id) fails e
      and e.message.contains("Feb 1, 2027 has been corrected")
      and e.message.contains("Feb 15, 2027 has been removed")
    expect lab.remaining() == [1_000, 700, 400]
  })
}

test "a dry week's bottle is left alone, though it's below its reserve" {
  play(() => {
    var lab = stocked_lab()
    lab.bottle_ids.push(lab.log(sample("2027-03-01", 40, 0.0)))
    lab.pour(lab.request(500))
    expect lab.remaining() == [941, 462, 801, 346, 40]
  })
}

test "two managers race to pour three mixtures, and there's water for just two" {
  play(() => {
    simulate(only: [], () => {
      lab = stocked_lab()
      managers = [copy lab.manager, invited("mo", :manager).0]
      orders = [500, 500, 500].map(total_ml => lab.order(lab.request(total_ml)))
      replies =
        tasks.map_index(6, i => managers[i % 2].post_call(Server.pouring.record(orders[i / 2])))
      expect replies.count(reply => reply.status() == 200) == 2
      expect lab.remaining() == [882, 224, 652, 292]
    })
  })
}

test "a pouring races a change to its request or its bottle, and just one of them happens" {
  play(() => {
    lab = stocked_lab()
    order = lab.order(lab.request(500))
    last = lab.seen(3)
    (rival, left_if_rival_wins) = each(
      (lab.rosa.new_call(Server.requests.rework(order, 1_200)), 400),
      (lab.rosa.new_call(Server.requests.cancel(order, "Not needed")), 400),
      (lab.manager.new_call(Server.bottles.record_spill(last, 300, "Cracked")), 100),
    )
    racers = [lab.manager.new_call(Server.pouring.record(order)), rival]
    statuses = simulate(only: [], () => tasks.map(racers, call => call.send().status()))
    expect statuses.count(status => status == 200) == 1 and statuses.all(status => status < 500)
    expected: List<Int> = if statuses[0] == 200 {
      [941, 462, 801, 346]
    } else {
      [1_000, 700, 950, left_if_rival_wins]
    }

    expect lab.remaining() == expected
  })
}

test "a pouring is saved whole and once, even if the server crashes or its disk fails" {
  play(() => {
    lab = stocked_lab()
    recording = Server.pouring.record(lab.order(lab.request(500)))
    same_call = lab.manager.with_header("idempotency-key", "pouring")
    _ = simulate(() => same_call.post_call(recording))
    expect lab.remaining() == [1_000, 700, 950, 400] or lab.remaining() == [941, 462, 801, 346]
    same_call.send(recording)
    expect lab.remaining() == [941, 462, 801, 346]
  })
}
