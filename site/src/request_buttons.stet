// What can be done to a request that's waiting, by those who may.
import calls
import locale
import widgets/dialog { Dialog }
import widgets/toasts
import ../../share/recipes { Pour }
import ../../share/shelved
import ../../src/mixtures { Sheet }
import ../../src/pouring
import ../../src/requests
import ./layout { DialogButtons, Field }
import ./warnings
import ./words

pub view RequestButtons(sheet: Sheet, may_pour: Bool) {
  live decision = calls.deciding_on(sheet.order)
  live total_ml = sheet.order.recipe.total_ml
  live would_update_help = sheet.summary.stage is :blocked
    and sheet.has_its_bottles
    and recipes.work_out(sheet.bottles, @total_ml) is not none
  var is_changing = false
  var is_canceling = false

  <div class="buttons">
    if may_pour { <RecordButton sheet={sheet}/> }
    if sheet.may_cancel and @would_update_help {
      <button on.click={await Server.requests.rework(@decision.seen, @total_ml)}>
        "Update the pours"
      </button>
    }
    if sheet.may_change_amount and sheet.has_its_bottles {
      <button on.click={@is_changing = true}>"Change the amount"</button>
    }
    if sheet.may_cancel {
      <button class="ghost" on.click={@is_canceling = true}>"Cancel the request"</button>
    }
  </div>
  if @is_changing {
    <AmountDialog sheet={sheet} on.close={@is_changing = false}/>
  }
  if @is_canceling {
    <CancelDialog sheet={sheet} on.close={@is_canceling = false}/>
  }
}

view RecordButton(sheet: Sheet) {
  live decision = calls.deciding_on(sheet.order)

  <button
    class="primary"
    disabled={sheet.summary.stage is :blocked}
    on.click={
      question = "Record the pouring of {words.ml(sheet.summary.total_ml)}?"
      detail = (warnings.for_sheet(sheet) + [what_to_check(sheet)]).join(" ")
      if await dialog.confirm(question, detail: detail, accept: "Record it") {
        await Server.pouring.record(@decision.seen)
        toasts.show("The pouring is recorded.", kind: :success)
      }
    }
  >
    "Record the pouring"
  </button>
}

// Exact dates can have a year's bottles, which are too many for a sentence.
fn what_to_check(sheet: Sheet) -> Text {
  pours = sheet.order.recipe.pours
  why = "since a request can change after it's printed. This can't be undone."
  if sheet.summary.span is :month(_) { return "Check that you poured {listed(pours)}, {why}" }
  lines = pours.map(pour => "{words.ml(pour.ml)} from {locale.date(pour.collected_on)}")
  "Check the {pours.size.with_noun("pour", "pours")} below, {why}\n\n{lines.join("\n")}"
}

fn listed(pours: [Pour]) -> Text {
  given = pours.filter(pour => pour.ml > 0)
  locale.list(given.map(pour => "{words.ml(pour.ml)} from {words.day(pour.collected_on)}"))
}

view AmountDialog(sheet: Sheet, on.close) {
  live decision = calls.deciding_on(sheet.order)

  <Dialog aria-label="A new amount" on.close={on.close()}>
    <h2>"A new amount"</h2>
    <form
      on.submit={
        await Server.requests.rework(@decision.seen, form)
        on.close()
      }
    >
      <Field
        label="Amount (mL)"
        hint="These bottles can make up to {words.ml(shelved.limit_of(sheet.bottles)?.total_ml else 0)} now."
        name="total_ml"
        inputmode="numeric"
        required
        autofocus
      />
      <DialogButtons accept="Work it out again" on.close={on.close()}/>
    </form>
  </Dialog>
}

view CancelDialog(sheet: Sheet, on.close) {
  live decision = calls.deciding_on(sheet.order)

  <Dialog aria-label="Cancel this request?" on.close={on.close()}>
    <h2>"Cancel this request?"</h2>
    <form
      on.submit={
        await Server.requests.cancel(@decision.seen, form)
        on.close()
      }
    >
      <Field label="Why" name="reason" required autocomplete="off" autofocus/>
      <DialogButtons accept="Cancel it" decline="Keep it" on.close={on.close()}/>
    </form>
  </Dialog>
}
