// What happens when a key or a button says that a pour is beginning, or is to be put off.
import widgets/dialog
import widgets/toasts
import ./clock
import ./evening
import ./rules/minutes
import ./rules/run { Run }
import ./words

// Nobody makes two pours this close together, so the second press is a slip of a wet finger.
const bounce = 1500ms

var last_poured: Moment? = none

pub fn press_most_urgent() {
  clock.catch_up()
  if evening.pour_due is some(next) {
    press(next.number)
  } else if evening.jobs.first_where(job => job.stage == :late) is some(overdue) {
    toasts.show("There isn't time for tank {overdue.number}'s pour before the next job.")
  } else {
    toasts.show("No pour is due yet.")
  }
}

pub action press(number: Int) {
  skip if running

  if @last_poured is some(last) and last <= Clock.now() < last + bounce { return }
  clock.catch_up()
  tank = evening.tank(number) else return
  if tank.timing(evening.now) == :early and not await may_cut_short(tank) { return }
  if not evening.is_current_or_warn(tank) { return }
  if evening.short_fixer_for(tank) is some(fixer) {
    if not await may_run_short(number, fixer.name) or not evening.is_current_or_warn(tank) {
      return
    }
  }

  record(number)
}

fn may_run_short(number: Int, name: Text) -> Bool {
  await dialog.confirm(
    "Pour tank {number}'s fixer anyway?",
    detail: "{name} is short. The film can wait in its stop bath until there's enough.",
    accept: "Pour it anyway",
    decline: "Wait",
    is_destructive: true,
  )
}

fn may_cut_short(tank: Run) -> Bool {
  (some(bath), some(due)) = (tank.bath(), tank.due()) else return true
  await race(
    () => await dialog.confirm(
      "Move tank {tank.card.number} on early?",
      detail: "It has {minutes.spell(due - evening.now)} left in the {bath.chemical}.",
      accept: "Move it on",
      decline: "Wait",
      is_destructive: true,
    ),
    () => {
      // The question would take the key press for the pour, so it goes when that comes due.
      await until tank.timing(evening.now) != :early
      false
    },
  )
}

fn record(number: Int) {
  clock.catch_up()
  now = evening.now
  tank = evening.tank(number) else return
  evening.change(board => board.pour(number, now)) catch refusal {
    return toasts.show(words.explain(refusal), kind: :warning)
  }

  @last_poured = Clock.now()
  if tank.is_wet() and tank.timing(now) == :late and tank.due() is some(due) {
    toasts.show(
      "Tank {number} was {minutes.spell(now - due)} late. No other started tank has moved."
    )
  }
}

pub fn add_minute(seen: Run) {
  clock.catch_up()
  (number, now) = (seen.card.number, evening.now)
  if evening.is_current_or_warn(seen) {
    evening.change_or_warn(board => board.add_minute(number, now))
  }
}
