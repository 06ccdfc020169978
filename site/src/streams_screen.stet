// The streams that the lab samples, which a manager adds and edits.
import editing { Draft }
import icons { Icon }
import widgets/dialog { Dialog }
import ../../src/account
import ../../src/streams { ListedStream, StreamDetails }
import ./layout { DialogButtons, Field, Shell }
import ./words

view StreamsScreen() at "/streams" in Shell {
  live me = await Server.account.me()
  live all_streams = await Server.streams.list()
  live may_edit = @me.may.has(:manage_shelf)
  var is_adding = false

  <title>"Streams"</title>
  <header>
    <hgroup>
      <h1>"Streams"</h1><p>"Each has a shelf of its own, with a bottle for each week."</p>
    </hgroup>
    if @may_edit {
      <button class="primary" on.click={@is_adding = true}>
        <Icon name={icons.plus}/>"Add a stream"
      </button>
    }
  </header>
  if @all_streams.is_empty() { <p class="empty">"There are no streams yet."</p> }
  <ul class="list">
    for stream in @all_streams { <StreamRow stream={stream} may_edit={@may_edit}/> }
  </ul>
  if @is_adding { <NewStreamDialog on.close={@is_adding = false}/> }
}

view StreamRow(stream: ListedStream, may_edit: Bool) {
  live details = stream.details
  var is_editing = false

  <li>
    <div>
      <strong>{@details.name}</strong>
      <small>"New bottles keep {words.ml(@details.usual_reserve_ml)} in reserve"</small>
    </div>
    if may_edit {
      <button aria-label="Edit {@details.name}" on.click={@is_editing = true}>"Edit"</button>
    }
    if @is_editing {
      <EditStreamDialog stream={stream} on.close={@is_editing = false}/>
    }
  </li>
}

view NewStreamDialog(on.close) {
  var draft = Draft<StreamDetails>.blank()

  <Dialog aria-label="New stream" on.close={on.close()}>
    <h2>"New stream"</h2>
    <form
      edits={edit @draft}
      key={1}
      on.submit={
        _ = await Server.streams.add(form)
        on.close()
      }
    >
      <StreamFields stream={edit @draft}/>
      <DialogButtons accept="Add stream" on.close={on.close()}/>
    </form>
  </Dialog>
}

view EditStreamDialog(stream: ListedStream, on.close) {
  var draft = Draft.of(stream.details)

  <Dialog aria-label="Edit stream" on.close={on.close()}>
    <h2>"Edit stream"</h2>
    <form
      edits={edit @draft}
      key={stream.id}
      on.submit={
        await Server.streams.update(stream.id, form)
        on.close()
      }
    >
      <StreamFields stream={edit @draft}/>
      <DialogButtons accept="Save" on.close={on.close()}/>
    </form>
  </Dialog>
}

view StreamFields(edit stream: Draft<StreamDetails>) {
  <Field label="Name" value={edit @stream.name} required autofocus/>
  <Field
    label="Usual reserve (mL)"
    hint="What each new bottle keeps back from mixtures. Bottles that are already on the shelf keep their own."
    inputmode="numeric"
    value={edit @stream.usual_reserve_ml}
    required
  />
}
