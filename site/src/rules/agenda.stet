// Turns a schedule into a list of what the volunteer has to do, with the most pressing job first.
import ./baths { Bath }
import ./bottle { Bottle }
import ./run { Run, pour_count }
import ./schedule { Schedule }
import ./supply { awaited_fixer, has_enough_for_next_pour }

pub type Chore = pour(Bath) | shake | hang_up

pub fn Chore.bath(self) -> Bath? {
  if self is :pour(bath) { bath } else { none }
}

// The bath that's emptied out first.
pub table ended_by(chore: Chore) -> Bath? {
  :pour(:stop) => :develop
  :pour(:fix)  => :stop
  :pour(:wash) => :fix
  :hang_up     => :wash
  else         => none
}

// A job that's `due` or `late` is waiting for its key press.
pub type Stage = ahead | due | late | under_way

// `until` is when the work itself should end, and so leaves out the leeway. Only a pour in hand has
// a `pressed_at`, which may be up to a leeway from `at`.
pub data Job {
  number: Int,
  chore: Chore,
  stage: Stage,
  at: Int,
  until: Int,
  pressed_at: Int? = none,
}

pub fn Job.awaits_press(self) -> Bool { @stage is :due | :late }

// What's done at the pour that has this index.
pub fn chore_of_pour(index: Int) -> Chore {
  if Bath.all.get(index) is some(bath) { :pour(bath) } else { :hang_up }
}

pub fn jobs_to_do(plan: Schedule, shelf: [Bottle], now: Int) -> List<Job> {
  // The list never has two tanks' work at once, unless one is a pour that was pressed off its time.
  claim every one in result {
    every other in result {
      if one.number != other.number and one.at < other.until and other.at < one.until {
        plan.runs.any(tank => is_off_time_pour(one, tank) or is_off_time_pour(other, tank))
      }
    }
  }

  claim every job in result {
    any tank in plan.runs { job.number == tank.card.number and has_its_press(job, tank) }
  }

  claim is_in_order(result, now)

  // A pour is called for only once its time has come, and a fixer only if there's enough of it.
  claim every job in result {
    if job.awaits_press() {
      any tank in plan.runs {
        is_next_pour(job, tank, now) and not lacks_fixer(tank, plan, shelf)
      }
    }
  }

  // No job is left off it, which would be the easy way to avoid a clash, unless a fixer is short.
  claim every tank in plan.runs {
    lacks_fixer(tank, plan, shelf) or lists_jobs_of(result, tank, now)
  }

  jobs = by_urgency(plan.runs.flat_map(tank => jobs_of(tank, plan, shelf, now)), now)
  prove every job in jobs {
    any tank in plan.runs {
      job.number == tank.card.number and (is_planned(job, tank) or is_off_time_pour(job, tank))
    }
  }

  jobs
}

fn by_urgency(jobs: [Job], now: Int) -> List<Job> {
  proved require every job in jobs { job.pressed_at is none or job.stage == :under_way }
  claim is_permutation(result, jobs) and is_in_order(result, now)

  last_press = jobs.filter_map(job => job.pressed_at).max()
  jobs.sorted_by(job => job.urgency(now, last_press))
}

spec fn is_in_order(jobs: [Job], now: Int) -> Bool {
  // An overdue pour would be made now. It leads the list only if it would be over before any other
  // job begins, or if it takes a film out of its developer.
  has_time = if jobs.first() is some(first)
      and first.stage == :late
      and first.chore != :pour(:stop) {
    every other in jobs {
      other.stage == :late or other.at >= now + first.until - first.at
    }
  }

  // Of two pours in hand, the one that was pressed last comes first. Neither hides an overdue
  // developer, or a shake or a due pour whose time came before its own.
  hides_nothing = every place, pour in jobs {
    every later, job in jobs {
      if place < later and pour.pressed_at is some(time) { may_follow(job, pour.at, time) }
    }
  }

  has_time and hides_nothing
}

spec fn has_its_press(job: Job, tank: Run) -> Bool {
  if job.stage == :under_way and job.chore != :shake {
    job.pressed_at == (tank.pressed_at else job.at)
  } else {
    job.pressed_at is none
  }
}

// Whether a job may be listed behind a pour in hand.
spec fn may_follow(job: Job, poured_at: Int, pressed_at: Int) -> Bool {
  if job.pressed_at is some(time) { return time <= pressed_at }
  match job.stage {
    :late => job.chore != :pour(:stop)
    :due | :under_way => job.at >= poured_at
    :ahead => true
  }
}

// The pour that Space means. A shake or a pour that's under way may still be ahead of it.
pub fn pour_due(jobs: [Job]) -> Job? {
  next = try jobs.first_where(job => job.stage != :under_way)
  if next.awaits_press() { next } else { none }
}

// The tank's next pour is listed, and unless that's overdue, so is each shake that isn't over.
spec fn lists_jobs_of(jobs: [Job], tank: Run, now: Int) -> Bool {
  has_pour = if tank.due() is some(due) {
    any job in jobs {
      job.number == tank.card.number and job.chore == chore_of_pour(tank.made) and job.at == due
    }
  }

  has_shakes = every shake in tank.shakes {
    if tank.timing(now) != :late and now < shake.to - tank.pace.leeway {
      any job in jobs {
        job.number == tank.card.number and job.chore == :shake and job.at == shake.from
      }
    }
  }

  has_pour and has_shakes
}

spec fn lacks_fixer(tank: Run, plan: Schedule, shelf: [Bottle]) -> Bool {
  tank.bath() == :stop and not has_enough_for_next_pour(tank, plan.runs, shelf)
}

spec fn is_next_pour(job: Job, tank: Run, now: Int) -> Bool {
  job.number == tank.card.number
    and job.chore == chore_of_pour(tank.made)
    and tank.timing(now) is some(:on_time | :late)
}

spec fn is_planned(job: Job, tank: Run) -> Bool {
  (any pour in tank.planned_pours() { pour.from == job.at and job.until <= pour.to })
    or any shake in tank.shakes { shake.from == job.at and job.until <= shake.to }
}

spec fn is_off_time_pour(job: Job, tank: Run) -> Bool {
  tank.made > 0 and not tank.was_on_time and job == pour_job(tank, tank.made - 1, :under_way)
}

// The list has its jobs in these groups, in this order.
type Rank = overdue_developer | current | earlier_pour | upcoming

// A film that's overstaying its developer comes before anything else. Any other pour that's already
// late can be a little later, so it gives way to each job that begins before it could be over.
// A pour in hand steps back once another has been pressed, since the hands have moved on.
fn Job.urgency(self, now: Int, last_press: Int?) -> (Int, Int, Int) {
  if @pressed_at is some(time) and time != last_press {
    return (Int(Rank.earlier_pour), -time, @at)
  }

  match @stage {
    :late if @chore == :pour(:stop) => (Int(Rank.overdue_developer), @at, @at)
    :due | :under_way => (Int(Rank.current), @at, @at)
    :late => (Int(Rank.upcoming), now + @until - @at, @at)
    :ahead => (Int(Rank.upcoming), @at, @at)
  }
}

fn jobs_of(tank: Run, plan: Schedule, shelf: [Bottle], now: Int) -> List<Job> {
  claim every job in result {
    job.number == tank.card.number and (is_planned(job, tank) or is_off_time_pour(job, tank))
  }

  claim every job in result { has_its_press(job, tank) }
  claim every job in result {
    if job.awaits_press() {
      not lacks_fixer(tank, plan, shelf) and is_next_pour(job, tank, now)
    }
  }

  claim lacks_fixer(tank, plan, shelf) or lists_jobs_of(result, tank, now)

  var jobs = List<Job>()
  if tank.made > 0 { jobs.push(pour_job(tank, tank.made - 1, :under_way)) }

  // A pour that waits for its fixer is passed over, along with all that follows it.
  if awaited_fixer(tank, plan.runs, shelf, now) is not none {
    return jobs.filter(job => now < job.until)
  }

  // Nothing after a late pour has a time, until that pour is made.
  if tank.timing(now) == :late { return [pour_job(tank, tank.made, :late)] }

  for shake in tank.shakes {
    stage: Stage = if shake.from <= now { :under_way } else { :ahead }
    until = shake.to - tank.pace.leeway
    jobs.push(Job { number: tank.card.number, chore: :shake, stage, at: shake.from, until })
  }

  jobs.retain(job => now < job.until)
  for index in tank.made..pour_count {
    is_due = index == tank.made and tank.timing(now) == :on_time
    jobs.push(pour_job(tank, index, if is_due { :due } else { :ahead }))
  }

  jobs
}

fn pour_job(tank: Run, index: Int, stage: Stage) -> Job {
  at = tank.pours[index].from
  until = at + tank.pace.pour_seconds
  pressed_at: Int? = if stage == :under_way { tank.pressed_at else at } else { none }
  Job { number: tank.card.number, chore: chore_of_pour(index), stage, at, until, pressed_at }
}
