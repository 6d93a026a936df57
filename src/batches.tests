import extra/data_table { Query }
import server/scenarios { anonymous, kill, start, wait }
import ./batch_log
import ./factory {
  Factory, capping, coater, february, logging, march, open_case, open_factory, plan_with, press,
  race, refusal,
}
import ./main { play, play_in_zone }

fn numbers(site: Factory) -> List<Text> {
  site.olga.send(Server.batch_log.page(Query {})).rows.map(row => row.number)
}

test "a batch needs a real machine, real symptoms and a day that has come" with scenarios {
  play(() => {
    site = open_factory()
    expect refusal(site.olga, logging("B1", march(2))) == "A batch can't be dated in the future."
    expect refusal(site.olga, logging("B1", march(1), [], capping))
      == "Choose a machine from the list."
    expect refusal(site.olga, logging("B1", march(1), [press])) == "Choose a symptom from the list."
    blank =
      `{"new":{"number":"\u00a0","machine_id":1,"made_on":"2027-03-01","symptom_ids":[],"note":""}}`
    expect site.olga.post("/_calls/batches/log", blank).contains("Enter a batch number")
    expect anonymous().send(logging("B1", march(1))) fails e and e.kind is :signed_out
    expect numbers(site).is_empty()
  })
}

test "a batch number is logged once for each machine" with scenarios {
  play(() => {
    site = open_factory()
    site.log("B1", february(3))
    expect refusal(site.olga, logging(" b1 ", february(4))) == "B1 is already logged on Press."
    site.log("b1", february(4), [], coater)
    expect numbers(site) == ["b1", "B1"]
  })
}

test "a batch is logged once, even if it's sent again after the server is killed" with scenarios {
  play(() => {
    site = open_factory()
    same_call = site.olga.with_header("idempotency-key", "k1")
    id = same_call.send(logging("B1", march(1)))
    kill()
    start([])
    expect same_call.send(logging("B1", march(1))) == id
    expect numbers(site) == ["B1"]
  })
}

test "two people who log the same batch at once log it once" with scenarios {
  play(() => {
    (site, same_batch) = (open_factory(), logging("B1", march(1)))
    race(site.olga, same_batch, site.ian, same_batch, outcome => {
      expect outcome.refusal().message == "B1 is already logged on Press."
    })
  })
}

test "today is the factory's, and not the date in UTC" with scenarios {
  play_in_zone("JST-9", () => {
    site = open_factory()
    wait(7h)  // It's then 1 a.m. on the 2nd in Japan.
    expect site.olga.send(Server.batches.today()) == march(2)
    site.log("B1", march(2))
    expect refusal(site.olga, logging("B2", march(3))) == "A batch can't be dated in the future."
  })
}

test "a batch doesn't count twice because of a space that nobody can see" with scenarios {
  play(() => {
    site = open_case()
    site.approve(plan_with("New punches", february(10)), 2)
    site.log("LOT 41", february(12))
    why = refusal(site.ian, logging("LOT  41", february(12)))
    expect site.status() == :proving and why == "LOT 41 is already logged on Press."
  })
}
