// How the screens write their values.
import locale
import time { Date, YearMonth }
import ../../share/measures { Flow }
import ../../share/periods { DayRange, Portion, Span }
import ../../share/recipes { Pour }
import ../../src/mixtures { Signature, Stage }
import ../../src/roles { Role }

pub fn ml(volume: Int) -> Text { "{locale.number(volume)} mL" }

pub table stage(stage: Stage) -> Str {
  :ready    => "Ready to pour"
  :blocked  => "Can't be poured"
  :poured   => "Poured"
  :canceled => "Canceled"
}

pub fn signature(signed: Signature) -> Text { "{signed.person} on {locale.moment_date(signed.at)}" }

pub table role(role: Role) -> Str {
  :researcher  => "Researcher"
  :field_staff => "Field staff"
  :manager     => "Lab manager"
}

pub fn flow(amount: Flow) -> Text { "{locale.number(amount, max_decimals: 1)} m³" }

// A bottle goes by the day that it was collected, as in "Feb 8".
pub fn day(date: Date) -> Text { locale.date(date, :month_and_day) }

// Exact dates can take in the same day of two years, so their bottles go by the year too.
pub fn bottle(collected_on: Date, portion: Portion?) -> Text {
  if portion is none { day(collected_on) } else { locale.date(collected_on) }
}

pub fn bottles(pours: [Pour]) -> Text {
  locale.list(pours.map(pour => bottle(pour.collected_on, pour.portion)))
}

pub fn days_counted(portion: Portion) -> Text { "{portion.days_counted} of {portion.days.size()}" }

pub fn days(dates: [Date]) -> Text { locale.list(dates.map(day)) }

// As in "Feb 10, 2026 to Feb 16, 2026", or "Mar 3, 2026" for one day.
pub fn range(of: DayRange) -> Text {
  if of.size() == 1 { return locale.date(of.first) }
  "{locale.date(of.first)} to {locale.date(of.last)}"
}

// Each date has a comma of its own.
pub fn ranges(of: [DayRange]) -> Text { of.map(range).join("; ") }

pub fn month(of: YearMonth) -> Text { locale.date(of.first_day(), :month_and_year) }

pub fn span(of: Span) -> Text {
  match of {
    :month(whole) => month(whole)
    :dates(dates) => range(dates)
  }
}

// The date where the reader is.
pub fn today() -> Date { locale.local_date(Clock.now()) else time.date(Clock.now()) }
