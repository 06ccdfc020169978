// Choosing a month's bottles and an amount. The pours are worked out as they change.
import locale
import router
import time { YearMonth }
import ../../share/measures { Amount }
import ../../share/recipes
import ../../share/shelved { ShelfBottle }
import ../../src/account
import ../../src/planning { Choice }
import ./bottle_picker { BottlePicker }
import ./layout { Field, Shell }
import ./limit_summary { LimitSummary }
import ./plan_warnings
import ./pour_table { PourTable }
import ./words

// The plan is in the address, so that it outlasts a reload or a look at a bottle. `ticked` and
// `unticked` have the ids of the bottles whose boxes were changed.
view PlannerScreen(
  stream_id: Text,
  month: YearMonth,
  edit ml: Amount = 250,
  edit ticked: List<Text> = [],
  edit unticked: List<Text> = [],
) at "/plan/{stream_id}/{month}" in Shell {
  live me = await Server.account.me()
  live choices = await Server.planning.choices(stream_id, :month(month))

  // The field can be blank, which the address can't say, so that keeps the last amount.
  var total_ml: Amount? = @ml

  task remember_amount {
    restart on @total_ml

    if @total_ml is some(amount) { @ml = amount }
  }

  // The month's own bottles start ticked, even one that's logged while this is open.
  live chosen = @choices.bottles.filter(it => {
    @ticked.has(it.id) or (it.collected_on.year_month() == month and not @unticked.has(it.id))
  })

  live limit = shelved.limit_of(@chosen)
  live pours = if @total_ml is some(amount) and @limit is not none {
    recipes.pours_for(@chosen, amount)
  } else {
    []
  }

  live warnings = plan_warnings.all(month, @choices, @chosen, @pours)

  fn tick(id: Text, is_chosen: Bool) {
    @ticked.retain(other => other != id)
    @unticked.retain(other => other != id)
    if is_chosen { @ticked.push(id) } else { @unticked.push(id) }
  }

  <title>"A mixture for {words.month(month)}"</title>
  <header>
    <hgroup>
      <h1>"A mixture for {words.month(month)}"</h1>
      <p>
        "From "
        <a href="/?stream={stream_id}">{@choices.stream_name}</a>
        ". Tick the bottles, and wetter weeks will count for more."
      </p>
    </hgroup>
  </header>
  <div class="planner">
    <BottlePicker
      bottles={@choices.bottles}
      chosen={@chosen}
      pours={@pours}
      limiting_id={@limit.map(it => copy @chosen[it.bottle].id)}
      on.tick={tick(value.0, value.1)}
    />
    <aside class="card stack">
      <LimitSummary bottles={@chosen}/>
      <AmountFields total_ml={edit @total_ml} largest_ml={@limit?.total_ml else 0}/>
      if @total_ml is some(amount) and why_refused(@chosen, amount) is some(reason) {
        <p class="alert danger" role="status">{reason}</p>
      }
      if @me.may.has(:request_mixtures) {
        <RequestForm stream_id={stream_id} month={month} chosen={@chosen} total_ml={@total_ml}/>
      } else {
        <p class="muted">"A researcher or the lab manager can request this mixture."</p>
      }
    </aside>
    <div class="stack">
      for warning in @warnings key warning { <p class="alert warning">{warning}</p> }
      if not @pours.is_empty() { <PourTable pours={@pours} bottles={@chosen}/> }
    </div>
  </div>
}

fn why_refused(chosen: [ShelfBottle], total_ml: Amount) -> Text? {
  if recipes.work_out(chosen, total_ml) is none { recipes.why_not(chosen, total_ml) } else { none }
}

view AmountFields(edit total_ml: Amount?, largest_ml: Int) {
  <div class="amount">
    <Field label="Amount (mL)" inputmode="numeric" value={edit @total_ml}/>
    <button disabled={largest_ml == 0} on.click={@total_ml = Amount.of(largest_ml)}>
      "Use the largest"
    </button>
  </div>
  if largest_ml > 1 {
    <input
      type="range"
      aria-label="Slide to choose an amount"
      min="1"
      max={largest_ml}
      value={Int(@total_ml else 1)}
      on.input={@total_ml = Amount.of(value)}
    />
  }
  if @total_ml is none {
    <p class="muted">"Enter whole milliliters, from 1 to {locale.number(max(1, largest_ml))}."</p>
  }
}

view RequestForm(stream_id: Text, month: YearMonth, chosen: List<ShelfBottle>, total_ml: Amount?) {
  live can_be_made = total_ml is some(amount) and recipes.work_out(chosen, amount) is not none

  <form
    key={(stream_id, month)}
    on.submit={
      amount = total_ml else return
      choice = Choice {
        stream_id,
        span: :month(month),
        bottle_ids: chosen.map(it => copy it.id),
        total_ml: amount,
      }
      id = await Server.planning.request(choice, form)
      form.reset()
      router.push("/mixtures/{id}")
    }
  >
    <Field
      label="What it's for"
      name="purpose"
      placeholder="Nitrate isotopes"
      required
      autocomplete="off"
    />
    <button class="primary" disabled={not @can_be_made}>"Request this mixture"</button>
  </form>
}
