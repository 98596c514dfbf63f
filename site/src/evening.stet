// The board that the page shows, and the plan that follows from it.
import storage
import extra/undo
import widgets/toasts
import ./clock
import ./rules/agenda { Job }
import ./rules/board { Board, Refusal }
import ./rules/bottle { Bottle }
import ./rules/run { Run }
import ./rules/sample
import ./rules/supply
import ./words

const sample_board = sample.evening()

// Undo forgets its steps when another tab saves, or it would erase that tab's work. A tab that
// was frozen doesn't hear of such a save, so whatever uses the history reads the board again first.
var history = undo.History<Board>.new(max_steps: 100)

// This area outlasts a killed browser, which matters when there's film in the developer.
live saved = storage.slot("board", sample_board, area: :unsent, on.outside_change: @history.clear())

// A tab that has been frozen would otherwise go on cueing from the board that it last heard of.
task keep_up {
  restart on @now

  @saved.read_again()
}

pub live board = @saved.value
pub live now = clock.now
pub live plan = @board.plan(@now)
pub live jobs = agenda.jobs_to_do(@plan, @board.bottles, @now)
pub live pour_due = agenda.pour_due(@jobs)

pub live is_unreadable = @saved.is_unreadable
pub live can_undo = @history.can_undo()
pub live can_redo = @history.can_redo()

pub fn tank(number: Int) -> Run? { @plan.runs.first_where(it => it.card.number == number) }

// The bottle that the card names for this job's pour, even if water is to stand in for it.
pub fn bottle_on_card(job: Job) -> Bottle? {
  card = try tank(job.number)?.card
  @board.bottle(card.step(try job.chore.bath()).bottle)
}

pub fn bottle_to_drain_into(job: Job) -> Bottle? {
  (drained, bath) = (try tank(job.number), try agenda.ended_by(job.chore))
  @board.bottle(drained.poured_from(bath))
}

// The bottle that this job would be poured from, if water has to stand in for it.
pub fn short_stop_for(job: Job) -> Bottle? {
  if job.chore != :pour(:stop) { return none }
  is_short = supply.stops_in_water(try tank(job.number), @plan.runs, @board.bottles)
  if is_short { bottle_on_card(job) } else { none }
}

// The bottle for this tank's next pour, if that's a fixer with too little in it now.
pub fn short_fixer_for(next: Run) -> Bottle? {
  if next.is_in(:stop) { supply.lacking(next, @plan.runs, @board.bottles) } else { none }
}

// Another tab may have poured a tank, added a minute to it or given its number to another, while a
// question was open or while this tab was frozen. If so, this says that nothing was done.
pub fn is_current_or_warn(seen: Run) -> Bool {
  @saved.read_again()
  if tank(seen.card.number) is some(it)
      and it.card == seen.card
      and it.made == seen.made
      and it.added == seen.added {
    return true
  }

  toasts.show(words.explain(:out_of_date), kind: :warning)
  false
}

pub fn is_untouched_sample() -> Bool {
  @saved.read_again()
  @board == sample_board
}

// Every change to the board comes through here. One that's refused changes nothing.
pub fn change(make_change: pure fn(edit Board) fails Refusal) {
  @saved.read_again()
  before = copy @board
  @saved.change(it => make_change(edit it))
  if @board != before { @history.record(before) }
}

// This is for a change that has no form in which to show a refusal.
pub fn change_or_warn(make_change: pure fn(edit Board) fails Refusal) {
  change(make_change) catch refusal { toasts.show(words.explain(refusal), kind: :warning) }
}

pub fn step_back() {
  @saved.read_again()
  var restored = copy @board
  if @history.undo(edit restored) { @saved.set(restored) }
}

pub fn step_forward() {
  @saved.read_again()
  var restored = copy @board
  if @history.redo(edit restored) { @saved.set(restored) }
}
