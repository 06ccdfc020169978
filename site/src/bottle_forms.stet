// The dialogs that log a bottle, and that change one.
import calls
import editing { Draft }
import widgets/dialog { Dialog }
import widgets/toasts
import ../../share/shelved { ShelfBottle }
import ../../src/bottle_record { BottleRecord }
import ../../src/bottles { Sample }
import ../../src/spills { Spill }
import ../../src/streams { ListedStream }
import ./layout { DialogButtons, Field }
import ./words

pub view LogDialog(stream: ListedStream, on.close) {
  var today = words.today()
  var draft = Draft<Sample>.blank().preset((edit sample) => sample.collected_on.set(@today))

  <Dialog aria-label="Log a bottle" on.close={on.close()}>
    <h2>"A bottle from {stream.details.name}"</h2>
    <form
      edits={edit @draft}
      key={stream.id}
      on.submit={
        _ = await Server.bottles.log(stream.id, form)
        toasts.show("The bottle is on the shelf.", kind: :success)
        on.close()
      }
    >
      <SampleFields sample={edit @draft}/>
      <DialogButtons accept="Put it on the shelf" on.close={on.close()}/>
    </form>
  </Dialog>
}

pub view CorrectDialog(record: BottleRecord, on.close) {
  var draft = Draft.of(record.sample)

  // What was typed in a field before it locked would be refused, and couldn't be taken back.
  task restore_fixed_fields {
    run while not record.is_untouched

    Sample { collected_on, volume_ml, .. } = record.sample
    if @draft.collected_on.value() != collected_on { @draft.collected_on.set(collected_on) }
    if @draft.volume_ml.value() != volume_ml { @draft.volume_ml.set(volume_ml) }
  }

  <Dialog aria-label="Correct this bottle" on.close={on.close()}>
    <h2>"Correct this bottle"</h2>
    if not record.is_untouched {
      <p class="muted">"Water has left it, so its date and its volume are fixed."</p>
    }
    <form
      edits={edit @draft}
      key={record.shelved.id}
      on.submit={
        await Server.bottles.correct(record.shelved.id, form)
        on.close()
      }
    >
      <SampleFields sample={edit @draft} is_fixed={not record.is_untouched}/>
      <DialogButtons accept="Save" on.close={on.close()}/>
    </form>
  </Dialog>
}

view SampleFields(edit sample: Draft<Sample>, is_fixed: Bool = false) {
  <Field
    label="Collected on"
    type="date"
    value={edit @sample.collected_on}
    readonly={is_fixed}
    required
  />
  <div class="pair">
    <Field
      label="Volume (mL)"
      inputmode="numeric"
      value={edit @sample.volume_ml}
      readonly={is_fixed}
      required
      autofocus
    />
    <Field label="The week's flow (m³)" inputmode="decimal" value={edit @sample.flow} required/>
  </div>
  <small class="muted">
    "Give the flow for the days after this stream's bottle of the previous week (Monday to Sunday), through this one's date. If that week has no bottle, give it for the seven days that end on this date."
  </small>
  <label>
    "Note"
    <textarea placeholder="Ice on the weir, cloudy water…" value={edit @sample.note}></textarea>
  </label>
}

pub view MoveDialog(stream_name: Text, other_streams: List<ListedStream>, on.move: Text, on.close) {
  fn send(stream_id: Text) {
    await on.move(stream_id)
    on.close()
  }

  <Dialog aria-label="Move this bottle" on.close={on.close()}>
    <h2>"Move this bottle"</h2>
    <p class="muted">
      "It's in {stream_name} now. It will take its new stream's usual reserve, and a waiting request that uses it will have to be made again."
    </p>
    <form on.submit={await send(form)}>
      <label>
        "New stream"
        <select name="stream_id" required autofocus>
          <option value="">"Choose a stream"</option>
          for stream in other_streams { <option value={stream.id}>{stream.details.name}</option> }
        </select>
      </label>
      <DialogButtons accept="Move it" on.close={on.close()}/>
    </form>
  </Dialog>
}

pub view ReserveDialog(bottle: ShelfBottle, on.close) {
  var draft = Draft.of(bottle.reserve_ml)

  <Dialog aria-label="This bottle's reserve" on.close={on.close()}>
    <h2>"This bottle's reserve"</h2>
    <form
      edits={edit @draft}
      key={bottle.id}
      on.submit={
        await Server.bottles.set_reserve(bottle.id, form)
        on.close()
      }
    >
      <Field
        label="Reserve (mL)"
        hint="No mixture can take it below this. It has {words.ml(bottle.remaining_ml)} now."
        inputmode="numeric"
        value={edit @draft}
        required
        autofocus
      />
      <DialogButtons accept="Save" on.close={on.close()}/>
    </form>
  </Dialog>
}

pub view SpillDialog(bottle: ShelfBottle, on.close) {
  live decision = calls.deciding_on(bottle)

  <Dialog aria-label="Water that was lost" on.close={on.close()}>
    <h2>"Water that was lost"</h2>
    <p class="muted">
      "This is for a spill, a leak or anything else but a mixture. It stays in the bottle's history."
    </p>
    <form
      on.submit={
        await Server.bottles.record_spill(@decision.seen, form)
        on.close()
      }
    >
      <Field
        label="Amount lost (mL)"
        hint="It has {words.ml(bottle.remaining_ml)} now."
        name="lost_ml"
        inputmode="numeric"
        required
        autofocus
      />
      <Field label="What happened" name="reason" required autocomplete="off"/>
      <DialogButtons accept="Record the loss" on.close={on.close()}/>
    </form>
  </Dialog>
}

pub view SpillCorrectionDialog(spill: Spill, number: Int, on.close) {
  live decision = calls.deciding_on(spill)

  <Dialog aria-label="A correction to spill {number}" on.close={on.close()}>
    <h2>"A correction to spill {number}"</h2>
    <form
      key={spill.id}
      on.submit={
        await Server.bottles.correct_spill(@decision.seen, form)
        on.close()
      }
    >
      <Field
        label="Amount really lost (mL)"
        hint="It's recorded as {words.ml(spill.lost_ml)} now. If nothing was lost, enter 0."
        name="lost_ml"
        inputmode="numeric"
        required
        autofocus
      />
      <Field label="Why it's being corrected" name="reason" required autocomplete="off"/>
      <DialogButtons accept="Save the correction" on.close={on.close()}/>
    </form>
  </Dialog>
}
