// The first screen: a year of one stream's bottles, with the newest month first.
import icons { Icon }
import router
import time { YearMonth }
import widgets/tabs
import ../../src/account
import ../../src/shelf { Shelf }
import ../../src/streams
import ./bottle_drawing { Legend }
import ./hydrograph { Hydrograph }
import ./layout { DownloadLink, Shell }
import ./month_shelf { MonthShelf }
import ./bottle_forms { LogDialog }

view ShelfScreen(stream: Text? = none, until: YearMonth? = none) at "/" in Shell {
  live me = await Server.account.me()
  live all_streams = await Server.streams.list()
  live found = await Server.shelf.year(stream, until)
  live current = @all_streams.first_where(it => it.id == @found?.stream_id)
  var is_logging = false

  <title>"The shelf"</title>
  <header>
    <hgroup>
      <h1>"The shelf"</h1>
      <p>"What's left in each week's bottle, and how much the stream flowed."</p>
    </hgroup>
    if @current is some(current) {
      <a class="button" href="/plan/{current.id}">
        <Icon name={icons.calendar_range}/>"Plan for exact dates"
      </a>
      <a class="button ghost" href="/removed"><Icon name={icons.archive}/>"Removed bottles"</a>
      <DownloadLink href="/bottles.csv"/>
    }
    if @current is not none and @me.may.has(:log_bottles) {
      <button class="primary" on.click={@is_logging = true}>
        <Icon name={icons.plus}/>"Log a bottle"
      </button>
    }
  </header>
  if @found is some(year) and @current is some(current) {
    <tabs.Tabs
      id="streams"
      aria-label="Streams"
      items={@all_streams}
      selected={current}
      on.select={router.replace("/?stream={value.id}")}
    >
      view label(item) { {item.details.name} }
    </tabs.Tabs>
    <tabs.Panel id="streams" class="stack"><Year year={year}/></tabs.Panel>
    if @is_logging {
      <LogDialog stream={current} on.close={@is_logging = false}/>
    }
  } else if @me.may.has(:manage_shelf) {
    <div class="empty">
      <p>
        "Begin by adding a stream. Then invite the people who sample it, and those who study it."
      </p>
      <a class="button primary" href="/streams">"Set up the streams"</a>
    </div>
  } else {
    <p class="empty">"The lab manager hasn't added a stream yet."</p>
  }
}

view Year(year: Shelf) {
  live shown = year.bottles.filter(bottle => year.months.has(bottle.collected_on.year_month()))
  live stocked =
    year.months.filter(month => @shown.any(it => it.collected_on.year_month() == month))

  if @shown.is_empty() {
    <p class="empty">"There are no bottles here yet."</p>
  } else {
    <Hydrograph months={year.months} bottles={@shown}/>
    <div class="row">
      <strong>"Bottles, by month"</strong>
      <div class="end"><Legend/></div>
    </div>
    <div class="months">
      for month in @stocked.reversed() key "{month}" {
        <MonthShelf
          stream_id={year.stream_id}
          month={month}
          bottles={year.bottles}
          full_ml={bottle_drawing.scale_for(@shown)}
        />
      }
    </div>
  }
  <nav class="row" aria-label="Other months">
    if year.later is some(later) {
      <a href="/?stream={year.stream_id}&until={later}">"Later months"</a>
    }
    if year.earlier is some(earlier) {
      <a class="end" href="/?stream={year.stream_id}&until={earlier}">"Earlier months"</a>
    }
  </nav>
}
