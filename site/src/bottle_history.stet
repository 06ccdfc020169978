// A bottle's history, in words.
import locale
import ../../src/bottle_record { Line }
import ../../src/bottles { Sample }
import ./bottle_forms { SpillCorrectionDialog }
import ./words

// Spills are numbered from the oldest, so that a correction can say which it's about.
data SpillName { number: Int, at: Moment }

fn name_spills(lines: [Line]) -> Map<Text, SpillName> {
  var names = Map<Text, SpillName>()
  for line in reverse lines {
    if line.spill is not none {
      names[line.id] = SpillName { number: names.size + 1, at: line.at }
    }
  }

  names
}

pub view History(lines: List<Line>, may_correct_spills: Bool = false) {
  live spill_names = name_spills(lines)
  var correcting_id: Text? = none

  <ol class="list history">
    for line in lines {
      <li>
        <div>
          <p>
            match line.event {
              :logged(
                sample
              ) => "Logged with {words.ml(sample.volume_ml)} and a flow of {words.flow(sample.flow)}"
              :corrected(was, now) => "Corrected {locale.list(differences(was, now))}"
              :reserve_set(ml) => "Reserve set to {words.ml(ml)}"
              :spilled(ml, reason) => "Lost {words.ml(ml)}: {reason}"
              :spill_corrected(spill_id, was_ml, now_ml, reason) => {
                name = @spill_names.get(spill_id) else panic("a correction follows its spill")
                "Corrected spill {name.number}, of {locale.moment_date(name.at)}, from {words.ml(was_ml)} to {words.ml(now_ml)}: {reason}"
              }
              :poured(ml, mixture_id) => {
                "Poured {words.ml(ml)} into " <a href="/mixtures/{mixture_id}">"a mixture"</a>
              }
              :moved(_, _, reserve_ml) => {
                (from, to) = line.stream_names else panic("a move is sent with its streams' names")
                "Moved from {from} to {to}, with a reserve of {words.ml(reserve_ml)}"
              }
              :removed | :removed_from(_) => "Removed"
            }
          </p>
          <small>"{line.person}, {locale.date_time(line.at)}"</small>
        </div>
        if line.spill is some(spill) and @spill_names.get(line.id) is some(name) {
          if may_correct_spills {
            <button class="small" on.click={@correcting_id = line.id}>
              "Correct spill {name.number}"
            </button>
          } else {
            <span class="badge">"Spill {name.number}"</span>
          }
          if @correcting_id == line.id {
            <SpillCorrectionDialog
              spill={spill}
              number={name.number}
              on.close={@correcting_id = none}
            />
          }
        }
        <span class="number">"{words.ml(line.remaining_ml)} left"</span>
      </li>
    }
  </ol>
}

fn differences(was: Sample, now: Sample) -> List<Text> {
  var found = List<Text>()
  if now.collected_on != was.collected_on {
    found.push("the date from {locale.date(was.collected_on)} to {locale.date(now.collected_on)}")
  }

  if now.volume_ml != was.volume_ml {
    found.push("the volume from {words.ml(was.volume_ml)} to {words.ml(now.volume_ml)}")
  }

  if now.flow != was.flow {
    found.push("the flow from {words.flow(was.flow)} to {words.flow(now.flow)}")
  }

  if now.note != was.note { found.push("the note") }
  found
}
