// One mixture's pour sheet, which the manager takes to the bench and then records.
import icons { Icon }
import ../../src/account
import ../../src/mixtures { Sheet }
import ./layout { Shell }
import ./limit_summary { LimitSummary }
import ./mixture_drawing { MixtureDrawing }
import ./mixtures_screen { StageBadge }
import ./pour_table { PourTable }
import ./request_buttons { RequestButtons }
import ./warnings
import ./words

view SheetScreen(id: Text) at "/mixtures/{id}" in Shell {
  live me = await Server.account.me()
  live sheet = await Server.mixtures.sheet(id)
  live summary = @sheet.summary
  live pours = @sheet.order.recipe.pours

  <title>{@summary.purpose}</title>
  <header>
    <hgroup>
      <h1>{@summary.purpose}</h1>
      <p>"{words.ml(@summary.total_ml)} of {@summary.stream_name}, {words.span(@summary.span)}"</p>
    </hgroup>
    <button class="screen-only" on.click={Window.print()}>
      <Icon name={icons.printer}/>"Print"
    </button>
  </header>
  <div class="with-aside">
    <div class="stack">
      for warning in warnings.for_sheet(@sheet) key warning {
        <p class="alert warning">{warning}</p>
      }
      for obstacle in @sheet.obstacles key obstacle { <p class="alert warning">{obstacle}</p> }
      <MixtureDrawing pours={@pours}/>
      <PourTable pours={@pours} bottles={@sheet.bottles} moved_ids={@sheet.moved_ids}/>
    </div>
    <aside class="card stack">
      <Progress sheet={@sheet}/>
      if @summary.closed is none {
        if @sheet.has_its_bottles {
          <LimitSummary bottles={@sheet.bottles}/>
        } else if @summary.span is :dates(_) {
          <p class="muted">
            "One of its bottles has been moved or removed, or has no day left inside these dates, so it has to be requested again."
          </p>
        } else {
          <p class="muted">
            "One of its bottles is no longer on this month's shelf, so it has to be requested again."
          </p>
        }
        <RequestButtons sheet={@sheet} may_pour={@me.may.has(:record_pouring)}/>
      }
    </aside>
  </div>
}

view Progress(sheet: Sheet) {
  live summary = sheet.summary

  <div class="progress">
    <StageBadge stage={@summary.stage}/>
    <p>"Requested by {words.signature(@summary.requested)}"</p>
    if @summary.closed is some(closed) {
      <p>"{words.stage(@summary.stage)} by {words.signature(closed)}"</p>
    }
    if sheet.why_canceled is some(reason) { <p class="note">{reason}</p> }
  </div>
}
