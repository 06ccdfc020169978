// Choosing a mixture's bottles and an amount. The pours are worked out as they change.
import locale
import router
import time { Date, YearMonth }
import ../../share/measures { Amount }
import ../../share/periods { DayRange, Period, Span }
import ../../share/recipes
import ../../share/shelved { ShelfBottle }
import ../../src/account
import ../../src/planning { Choice, Choices }
import ./bottle_picker { BottlePicker }
import ./bottle_tiles { BottleTiles }
import ./layout { Field, Shell }
import ./limit_summary { LimitSummary }
import ./pour_table { PourTable }
import ./warnings
import ./words

// The plan is in the address, so that it outlasts a reload or a look at a bottle. `ticked` and
// `unticked` have the ids of the bottles whose boxes were changed.
view PlannerScreen(
  stream_id: Text,
  month: YearMonth,
  edit ml: Amount = 250,
  edit ticked: List<Text> = [],
  edit unticked: List<Text> = [],
) at "/plan/{stream_id}/{month}" in Shell {
  live me = await Server.account.me()
  live choices = await Server.planning.choices(stream_id, Span.month(month))

  // The month's own bottles start ticked, even one that's logged while this is open.
  live chosen = @choices.bottles.filter(it => {
    @ticked.has(it.id) or (it.collected_on.year_month() == month and not @unticked.has(it.id))
  })

  fn tick(id: Text, is_chosen: Bool) {
    @ticked.retain(other => other != id)
    @unticked.retain(other => other != id)
    if is_chosen { @ticked.push(id) } else { @unticked.push(id) }
  }

  <title>"A mixture for {words.month(month)}"</title>
  <header>
    <Heading stream_id={stream_id} stream_name={@choices.stream_name} title={words.month(month)}/>
    <a class="button" href="/plan/{stream_id}?first={month.first_day()}&last={month.last_day()}">
      "Plan for exact dates"
    </a>
  </header>
  <Planner
    stream_id={stream_id}
    choices={@choices}
    chosen={@chosen}
    ml={edit @ml}
    may_request={@me.may.has(:request_mixtures)}
    on.tick={tick(value.0, value.1)}
  />
}

// Every bottle starts ticked here, and the dates are in the address too.
view DatesPlannerScreen(
  stream_id: Text,
  edit first: Date? = none,
  edit last: Date? = none,
  edit ml: Amount = 250,
  edit unticked: List<Text> = [],
) at "/plan/{stream_id}" in Shell {
  live me = await Server.account.me()
  live choices = await Server.planning.choices(stream_id, span_of(@first, @last))
  live span = span_of(@first, @last)
  live title = @span.map(words.span) else "exact dates"

  fn tick(id: Text, is_chosen: Bool) {
    @unticked.retain(other => other != id)
    if not is_chosen { @unticked.push(id) }
  }

  <title>"A mixture for {@title}"</title>
  <header>
    <Heading stream_id={stream_id} stream_name={@choices.stream_name} title={@title}/>
  </header>
  <div class="pair narrow-form">
    <Field label="First day" type="date" value={edit @first}/>
    <Field label="Last day" type="date" value={edit @last}/>
  </div>
  if @span is not none {
    // Until they come, the bottles are still those of the last dates.
    if @span != @choices.span { <p class="empty">"Finding the bottles…"</p> }
  } else if @first is some(first) and @last is some(last) {
    <p class="alert danger" role="status">
      if last < first {
        "The last day can't be before the first."
      } else {
        "A mixture spans at most {periods.max_days} days, including its first and its last."
      }
    </p>
  } else {
    <p class="empty">
      "Choose the first day and the last, such as those of a season or a water year."
    </p>
  }

  // It's hidden and not removed, so that a purpose that's been typed outlasts a change of dates.
  <div hidden={@span is none or @span != @choices.span}>
    <Planner
      stream_id={stream_id}
      choices={@choices}
      chosen={@choices.bottles.filter(it => not @unticked.has(it.id))}
      ml={edit @ml}
      may_request={@me.may.has(:request_mixtures)}
      on.tick={tick(value.0, value.1)}
    />
  </div>
}

// It's none unless they're the ends of 1 to 366 days.
fn span_of(first: Date?, last: Date?) -> Span? {
  (from, to) = (try first, try last)
  if to < from { return none }
  :dates(try Period.of(DayRange { first: from, last: to }))
}

view Heading(stream_id: Text, stream_name: Text, title: Text) {
  <hgroup>
    <h1>"A mixture for {title}"</h1>
    <p>
      "From "
      <a href="/?stream={stream_id}">{stream_name}</a>
      ". Tick the bottles, and wetter weeks will count for more."
    </p>
  </hgroup>
}

view Planner(
  stream_id: Text,
  choices: Choices,
  chosen: List<ShelfBottle>,
  edit ml: Amount,
  may_request: Bool,
  on.tick: (Text, Bool),
) {
  // The field can be blank, which the address can't say, so that keeps the last amount.
  var total_ml: Amount? = @ml

  task remember_amount {
    restart on @total_ml

    if @total_ml is some(amount) { @ml = amount }
  }

  // This view stays when Back or Forward leads straight to another plan at the same path.
  task follow_history {
    restart on @ml, router.url, router.arrival

    if router.arrival is :back_forward { @total_ml = @ml }
  }

  live limit = shelved.limit_of(chosen)
  live pours = if @total_ml is some(amount) and @limit is not none {
    recipes.pours_for(chosen, amount)
  } else {
    []
  }

  live plan_warnings = warnings.for_plan(choices, chosen, @pours)
  live is_month = choices.span is some(:month(_))
  live limiting_id = @limit.map(it => copy chosen[it.bottle].id)

  <div class="planner">
    if @is_month {
      <BottlePicker
        bottles={choices.bottles}
        chosen={chosen}
        pours={@pours}
        limiting_id={@limiting_id}
        on.tick={on.tick(value)}
      />
    } else {
      <BottleTiles
        bottles={choices.bottles}
        chosen={chosen}
        limiting_id={@limiting_id}
        on.tick={on.tick(value)}
      />
    }
    <aside class="card stack">
      <LimitSummary bottles={chosen}/>
      <AmountFields total_ml={edit @total_ml} largest_ml={@limit?.total_ml else 0}/>
      if @total_ml is some(amount) and why_refused(chosen, amount) is some(reason) {
        <p class="alert danger" role="status">{reason}</p>
      }
      // Below a year's bottles, these would be out of sight.
      if not @is_month { <Warnings texts={@plan_warnings}/> }
      if may_request {
        <RequestForm
          stream_id={stream_id}
          span={choices.span}
          chosen={chosen}
          total_ml={@total_ml}
        />
      } else {
        <p class="muted">"A researcher or the lab manager can request this mixture."</p>
      }
    </aside>
    <div class="stack">
      if @is_month { <Warnings texts={@plan_warnings}/> }
      if not @pours.is_empty() { <PourTable pours={@pours} bottles={chosen}/> }
    </div>
  </div>
}

view Warnings(texts: List<Text>) {
  for warning in texts key warning { <p class="alert warning">{warning}</p> }
}

fn why_refused(chosen: [ShelfBottle], total_ml: Amount) -> Text? {
  if recipes.work_out(chosen, total_ml) is none { recipes.why_not(chosen, total_ml) } else { none }
}

view AmountFields(edit total_ml: Amount?, largest_ml: Int) {
  <div class="amount">
    <Field label="Amount (mL)" inputmode="numeric" value={edit @total_ml}/>
    <button disabled={largest_ml == 0} on.click={@total_ml = Amount.of(largest_ml)}>
      "Use the largest"
    </button>
  </div>
  if largest_ml > 1 {
    <input
      type="range"
      aria-label="Slide to choose an amount"
      min="1"
      max={largest_ml}
      value={Int(@total_ml else 1)}
      on.input={@total_ml = Amount.of(value)}
    />
  }
  if @total_ml is none {
    <p class="muted">"Enter whole milliliters, from 1 to {locale.number(max(1, largest_ml))}."</p>
  }
}

view RequestForm(stream_id: Text, span: Span?, chosen: List<ShelfBottle>, total_ml: Amount?) {
  live can_be_made = total_ml is some(amount) and recipes.work_out(chosen, amount) is not none

  <form
    key={stream_id}
    on.submit={
      (some(planned), some(amount)) = (span, total_ml) else return
      choice = Choice {
        stream_id,
        span: planned,
        bottle_ids: chosen.map(it => copy it.id),
        total_ml: amount,
      }
      id = await Server.planning.request(choice, form)
      form.reset()
      router.push("/mixtures/{id}")
    }
  >
    <Field
      label="What it's for"
      name="purpose"
      placeholder="Nitrate isotopes"
      required
      autocomplete="off"
    />
    <button class="primary" disabled={not @can_be_made}>"Request this mixture"</button>
  </form>
}
