// One bottle: what's in it, and all that has happened to it.
import calls
import locale
import router
import widgets/dialog
import ../../src/account
import ../../src/bottle_record { BottleRecord }
import ../../src/bottles
import ../../src/streams { ListedStream }
import ./bottle_drawing { BottleDrawing, Legend }
import ./bottle_forms { CorrectDialog, MoveDialog, ReserveDialog, SpillDialog }
import ./bottle_history { History }
import ./layout { Shell }
import ./words

view BottleScreen(id: Text) at "/bottles/{id}" in Shell {
  live me = await Server.account.me()
  live record = await Server.bottle_record.one(id)
  live all_streams = await Server.streams.list()
  live bottle = @record.shelved
  live other_streams = @all_streams.filter(it => it.id != @record.stream_id)

  <title>"{@record.stream_name}, {locale.date(@bottle.collected_on)}"</title>
  <header>
    <hgroup>
      <h1>"The bottle of {locale.date(@bottle.collected_on, :long)}"</h1>
      <p>"From " <a href="/?stream={@record.stream_id}">{@record.stream_name}</a></p>
    </hgroup>
    <BottleButtons record={@record} me={@me} other_streams={@other_streams}/>
  </header>
  <div class="portrait">
    <div class="card stack">
      <BottleDrawing bottle={@bottle} full_ml={@bottle.volume_ml}/>
      <Legend/>
    </div>
    <div class="stack">
      <dl class="stats">
        <div>
          <dt>"Left"</dt>
          <dd>{words.ml(@bottle.remaining_ml)}</dd>
          <dd>"of {words.ml(@bottle.volume_ml)} collected"</dd>
        </div>
        <div><dt>"Reserve"</dt><dd>{words.ml(@bottle.reserve_ml)}</dd></div>
        <div><dt>"Free to pour"</dt><dd>{words.ml(@bottle.spare_ml())}</dd></div>
        <div><dt>"The week's flow"</dt><dd>{words.flow(@bottle.flow)}</dd></div>
      </dl>
      <p class="days">
        "Its flow is for {@record.days.size().with_noun("day", "days")}: {words.range(@record.days)}."
      </p>
      if not @record.sample.note.is_blank() { <p class="note">{@record.sample.note}</p> }
      <h2>"History"</h2>
      <History lines={@record.history} may_correct_spills={@me.may.has(:manage_shelf)}/>
    </div>
  </div>
}

type Form = correction | move | reserve | spill

view BottleButtons(record: BottleRecord, me: account.Me, other_streams: List<ListedStream>) {
  live decision = calls.deciding_on(record.shelved)
  live move_decision = calls.deciding_on(record.revision)
  var open: Form? = none

  <div class="row">
    if me.may.has(:log_bottles) {
      <button on.click={@open = :correction}>"Correct"</button>
      if not other_streams.is_empty() {
        <button on.click={@open = :move}>"Move to another stream"</button>
      }
    }
    if me.may.has(:manage_shelf) {
      <button on.click={@open = :reserve}>"Set the reserve"</button>
      if record.shelved.remaining_ml > 0 {
        <button on.click={@open = :spill}>"Record a spill"</button>
      }
    }
    if record.may_remove and record.is_untouched {
      <button
        class="ghost"
        on.click={
          detail = "This is for one that was logged by mistake. A waiting request that uses it will have to be made again."
          if await dialog.confirm(
            "Remove this bottle?",
            detail: detail,
            accept: "Remove it",
            is_destructive: true,
          ) {
            stream_id = copy record.stream_id
            await Server.bottles.remove(@decision.seen)
            router.replace("/?stream={stream_id}")
          }
        }
      >
        "Remove"
      </button>
    }
  </div>
  if @open == :correction { <CorrectDialog record={record} on.close={@open = none}/> }
  if @open == :move {
    <MoveDialog
      stream_name={record.stream_name}
      other_streams={other_streams}
      on.move={await Server.bottles.move(@move_decision.seen, value)}
      on.close={@open = none}
    />
  }
  if @open == :reserve {
    <ReserveDialog bottle={record.shelved} on.close={@open = none}/>
  }
  if @open == :spill {
    <SpillDialog bottle={record.shelved} on.close={@open = none}/>
  }
}
