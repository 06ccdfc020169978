// A bottle's history, in words.
import locale
import ../../src/bottle_record { Line }
import ../../src/bottles { Sample }
import ./words

pub view History(lines: List<Line>) {
  <ol class="list history">
    for line in lines {
      <li>
        <div>
          <p>
            match line.event {
              :logged(
                sample
              ) => "Logged with {words.ml(sample.volume_ml)} and a flow of {words.flow(sample.flow)}"
              :corrected(was, now) => "Corrected {locale.list(differences(was, now))}"
              :reserve_set(ml) => "Reserve set to {words.ml(ml)}"
              :spilled(ml, reason) => "Lost {words.ml(ml)}: {reason}"
              :poured(ml, mixture_id) => {
                "Poured {words.ml(ml)} into " <a href="/mixtures/{mixture_id}">"a mixture"</a>
              }
              :removed => "Removed"
            }
          </p>
          <small>"{line.person}, {locale.date_time(line.at)}"</small>
        </div>
        <span class="number">"{words.ml(line.remaining_ml)} left"</span>
      </li>
    }
  </ol>
}

fn differences(was: Sample, now: Sample) -> List<Text> {
  var found = List<Text>()
  if now.collected_on != was.collected_on {
    found.push("the date from {locale.date(was.collected_on)} to {locale.date(now.collected_on)}")
  }

  if now.volume_ml != was.volume_ml {
    found.push("the volume from {words.ml(was.volume_ml)} to {words.ml(now.volume_ml)}")
  }

  if now.flow != was.flow {
    found.push("the flow from {words.flow(was.flow)} to {words.flow(now.flow)}")
  }

  if now.note != was.note { found.push("the note") }
  found
}
