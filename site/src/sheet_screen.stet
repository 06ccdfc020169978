// One mixture's pour sheet, which the manager takes to the bench and then records.
import calls
import icons { Icon }
import widgets/dialog
import widgets/toasts
import ../../src/account
import ../../src/mixtures { Sheet }
import ../../src/pouring
import ./layout { Shell }
import ./limit_summary { LimitSummary }
import ./mixture_drawing { MixtureDrawing }
import ./mixtures_screen { StageBadge }
import ./pour_table { PourTable }
import ./words

view SheetScreen(id: Text) at "/mixtures/{id}" in Shell {
  live me = await Server.account.me()
  live sheet = await Server.mixtures.sheet(id)
  live summary = @sheet.summary
  live pours = @sheet.order.recipe.pours

  <title>{@summary.purpose}</title>
  <header>
    <hgroup>
      <h1>{@summary.purpose}</h1>
      <p>
        "{words.ml(@summary.total_ml)} of {@summary.stream_name}, {words.month(@summary.month)}"
      </p>
    </hgroup>
    <button class="screen-only" on.click={Window.print()}>
      <Icon name={icons.printer}/>"Print"
    </button>
  </header>
  <div class="with-aside">
    <div class="stack">
      for obstacle in @sheet.obstacles key obstacle { <p class="alert warning">{obstacle}</p> }
      <MixtureDrawing pours={@pours}/>
      <PourTable pours={@pours} bottles={@sheet.bottles}/>
    </div>
    <aside class="card stack">
      <Progress sheet={@sheet}/>
      if @summary.closed is none {
        if @sheet.bottles.size == @pours.size { <LimitSummary bottles={@sheet.bottles}/> }
        if @me.may.has(:record_pouring) { <RecordButton sheet={@sheet}/> }
      }
    </aside>
  </div>
}

view Progress(sheet: Sheet) {
  live summary = sheet.summary

  <div class="progress">
    <StageBadge stage={@summary.stage}/>
    <p>"Requested by {words.signature(@summary.requested)}"</p>
    if @summary.closed is some(closed) {
      <p>"{words.stage(@summary.stage)} by {words.signature(closed)}"</p>
    }
  </div>
}

view RecordButton(sheet: Sheet) {
  live decision = calls.deciding_on(sheet.order)

  <button
    class="primary screen-only"
    disabled={sheet.summary.stage is :blocked}
    on.click={
      question = "Record the pouring of {words.ml(sheet.summary.total_ml)}?"
      detail = "Each bottle goes down by its pour. This can't be undone."
      if await dialog.confirm(question, detail: detail, accept: "Record it") {
        await Server.pouring.record(@decision.seen)
        toasts.show("The pouring is recorded.", kind: :success)
      }
    }
  >
    "Record the pouring"
  </button>
}
