// Wording that several views share.
import locale

pub fn time_of_day(seconds: Int, with_seconds: Bool = false) -> Text {
  moment = Moment.checked_from_ms(seconds * 1000) else panic("every time comes from the clock")
  locale.moment_time(moment, style: if with_seconds { :medium } else { :short })
}

pub fn rolls(count: Int) -> Text { count.with_noun("roll", "rolls") }
