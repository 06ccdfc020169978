// The form in which field staff write down a bottle.
import editing { Draft }
import widgets/dialog { Dialog }
import widgets/toasts
import ../../src/bottles { Sample }
import ../../src/streams { ListedStream }
import ./layout { DialogButtons, Field }
import ./words

pub view LogDialog(stream: ListedStream, on.close) {
  var today = words.today()
  var draft = Draft<Sample>.blank().preset((edit sample) => sample.collected_on.set(@today))

  <Dialog aria-label="Log a bottle" on.close={on.close()}>
    <h2>"A bottle from {stream.details.name}"</h2>
    <form
      edits={edit @draft}
      key={stream.id}
      on.submit={
        _ = await Server.bottles.log(stream.id, form)
        toasts.show("The bottle is on the shelf.", kind: :success)
        on.close()
      }
    >
      <SampleFields sample={edit @draft}/>
      <DialogButtons accept="Put it on the shelf" on.close={on.close()}/>
    </form>
  </Dialog>
}

view SampleFields(edit sample: Draft<Sample>) {
  <Field label="Collected on" type="date" value={edit @sample.collected_on} required/>
  <div class="pair">
    <Field
      label="Volume (mL)"
      inputmode="numeric"
      value={edit @sample.volume_ml}
      required
      autofocus
    />
    <Field label="The week's flow (m³)" inputmode="decimal" value={edit @sample.flow} required/>
  </div>
  <label>
    "Note"
    <textarea placeholder="Ice on the weir, cloudy water…" value={edit @sample.note}></textarea>
  </label>
}
