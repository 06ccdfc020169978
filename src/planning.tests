import server/scenarios
import ./lab { february, sample, stocked_lab }
import ./main { play }
import ./streams { StreamDetails }
import ./bottles

with scenarios

test "a request's pours follow the flows, and take no water yet" {
  play(() => {
    lab = stocked_lab()
    _ = lab.request(500)
    wanted = lab.finn.send(Server.planning.choices(lab.stream_id, february)).wanted
    expect wanted.map(pour => Int(pour.ml)) == [59, 238, 149, 54]
    expect lab.remaining() == [1_000, 700, 950, 400]
  })
}

test "the largest mixture can be requested, and a milliliter more can't" {
  play(() => {
    lab = stocked_lab()
    _ = lab.request(1_263)
    expect lab.request(1_264) fails e
      and e.message
        == "These bottles can make at most 1,263 mL. Any more would take the bottle of Feb 8, 2027 below its reserve."
  })
}

test "a request can't repeat a bottle, or use one from another stream or a far month" {
  play(() => {
    lab = stocked_lab()
    creek =
      lab.manager.send(Server.streams.add(StreamDetails { name: "Creek", usual_reserve_ml: 0 }))
    foreign = lab.finn.send(Server.bottles.log(creek, sample("2027-02-08", 500, 1.0)))
    far = lab.log(sample("2027-01-24", 500, 1.0))
    for odd in [lab.bottle_ids[0], foreign, far, "nonsense"] {
      choice = Choice { ..lab.choice(10), bottle_ids: [lab.bottle_ids[0], odd] }
      expect lab.rosa.send(Server.planning.request(choice, "Nitrate")) fails e
        and e.message.contains("isn't on this month's shelf")
    }
  })
}

test "field staff can't request a mixture" {
  play(() => {
    lab = stocked_lab()
    expect lab.finn.send(Server.planning.request(lab.choice(10), "Nitrate")) fails e
      and e.message == "Only researchers and the lab manager can request a mixture."
  })
}
