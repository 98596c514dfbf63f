// Wording that several parts of the page share.
import locale
import ./rules/agenda { Chore }
import ./rules/board { Refusal }

pub const sample_warning =
  "This is a sample evening. Try it out, but don't develop real film by its times."

pub fn time_of_day(seconds: Int, with_seconds: Bool = false) -> Text {
  moment = Moment.checked_from_ms(seconds * 1000) else panic("every time comes from the clock")
  locale.moment_time(moment, style: if with_seconds { :medium } else { :short })
}

pub fn rolls(count: Int) -> Text { count.with_noun("roll", "rolls") }

pub fn instruction(chore: Chore) -> Text {
  match chore {
    :pour(:wash) => "Start the wash"
    :pour(bath) => "Pour the {bath.chemical}"
    :shake => "Shake"
    :hang_up => "Hang up the film"
  }
}

pub fn explain(refusal: Refusal) -> Text {
  match refusal {
    :over_capacity(name, assigned, capacity) =>
      "{name} is good for {rolls(capacity)}, and that would give it {assigned}."
    :over_volume(name, takes, holds) =>
      "A {takes} ml tank can't be filled from {holds} ml of {name}."
    :bottle_in_use(name) => "A tank on the board still needs {name}."
    :not_drained(number, name) =>
      "Tank {number} still has {name} in it. Drain it before you mix a fresh batch."
    :not_on_shelf(bath) =>
      "That {bath.chemical} is no longer on the shelf. Choose another, or one-shot."
    :number_taken(number) => "There's already a tank {number}."
    :too_brief(number) => "Tank {number}'s developing time is shorter than a pour and its leeway."
    :no_room_to_start(number) => "Don't start tank {number} yet. Its developer's pours or shakes would collide with another tank."
    :no_room_for_minute(number) => "No minute was added to tank {number}. Its developer's end or a shake would collide with another tank."
    :too_little_to_start(number, names) =>
      "Don't start tank {number} yet. It would leave {locale.list(names)} short."
    :out_of_date => "The board has changed since then, so nothing was done."
  }
}
