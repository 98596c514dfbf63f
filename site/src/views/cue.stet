// The one thing to do next, large enough to read from the sink.
import ../evening
import ../pouring
import ../rules/agenda { Job }
import ../rules/bottle { Bottle }
import ../rules/card { Card }
import ../rules/minutes
import ../words

const jobs_previewed = 3

pub view Cue() {
  live job = evening.jobs.first()

  <section aria-label="Next job" data-stage={@job?.stage} data-bath={@job?.chore.bath()}>
    <div class="cue">
      if @job is some(job) {
        <Instruction job={job}/>
        <Preview/>
      } else {
        <NothingToDo/>
      }
    </div>
  </section>
}

// A form covers the cue and takes the keys, so it carries this for as long as any film is wet.
pub view FormCue(caution: Text?) {
  if not evening.plan.runs.any(tank => tank.is_wet()) { return }

  job = evening.jobs.first() else return
  (caption, figure) = countdown(job, evening.now)

  <section
    class="form-cue"
    aria-label="Next job"
    data-stage={job.stage}
    data-bath={job.chore.bath()}
  >
    <div class="job">
      <p role="timer"><span>"{caption} "</span><strong>{figure}</strong></p>
      <h3 aria-live="polite">{words.instruction(job.chore)}</h3>
      <p aria-live="polite"><Subject job={job}/></p>
      <BottleNotes job={job}/>
    </div>
    if evening.pour_due is some(pour) {
      // The focus stays in the field that's being filled in.
      <button class="primary" on.mousedown.prevent={} on.click={pouring.press(pour.number)}>
        "Tank {pour.number}: {words.instruction(pour.chore)}"
      </button>
      if pour != job and evening.short_stop_for(pour) is some(bottle) {
        <p class="use-water" aria-live="polite">{use_water(bottle)}</p>
      }
      if caution is some(text) { <p class="warning" role="status">{text}</p> }
    }
  </section>
}

view Instruction(job: Job) {
  (caption, figure) = countdown(job, evening.now)

  <p class="countdown" role="timer"><span>"{caption} "</span><strong>{figure}</strong></p>
  <div class="instruction" aria-live="polite">
    <h2>{words.instruction(job.chore)}</h2>
    <p><Subject job={job}/></p>
    <BottleNotes job={job}/>
    if job.awaits_press() {
      <button class="primary" on.click={pouring.press(job.number)}>
        "Press as you begin " <kbd>"Space"</kbd>
      </button>
    }
  </div>
}

view Subject(job: Job) {
  card = evening.tank(job.number)?.card else return

  <span class="tank">"Tank {job.number}"</span>
  " · "
  <bdi class="members">{card.owners()}</bdi>
  if filling(job, card) is some(text) {
    " · "
    <span class="filling">{text}</span>
  }
}

view BottleNotes(job: Job) {
  if evening.bottle_to_drain_into(job) is some(bottle) {
    <p class="drain" aria-live="polite">"Drain into {bottle.name}"</p>
  }
  if evening.short_stop_for(job) is some(bottle) {
    <p class="use-water" aria-live="polite">{use_water(bottle)}</p>
  }
}

fn use_water(bottle: Bottle) -> Text { "{bottle.name} is short. Use water." }

view Preview() {
  <ol class="preview" aria-label="After that">
    for index, job in evening.jobs key index {
      if not (1 <= index <= jobs_previewed) { continue }
      <li data-bath={job.chore.bath()} class.late={job.stage == :late}>
        <span class="tank-number">"{job.number}"</span>
        <b>" {words.instruction(job.chore)} "</b>
        <time>{when(job, evening.now)}</time>
      </li>
    }
  </ol>
}

view NothingToDo() {
  live rolls = evening.plan.runs.sum(tank => Int(tank.card.rolls.size))

  <div class="instruction">
    if @rolls == 0 {
      <h2>"The bench is clear"</h2>
      <p>"Add tonight's tanks, and the board will find a start time for each."</p>
    } else {
      <h2>"{words.rolls(@rolls)} hanging to dry"</h2>
      <p>"Every tank is done, and the bottles' counts are up to date."</p>
    }
  </div>
}

fn countdown(job: Job, now: Int) -> (Text, Text) {
  match job.stage {
    :ahead => ("Hands free for", minutes.show(job.at - now))
    :due if job.at > now => ("Get ready", minutes.show(job.at - now))
    :due => ("It's time", "Now")
    :late => ("Late by", minutes.show(now - job.at))
    :under_way => ("Keep going for", minutes.show(job.until - now))
  }
}

fn when(job: Job, now: Int) -> Text {
  if job.stage == :late { return "{minutes.show(now - job.at)} late" }
  if job.at <= now { "now" } else { "in {minutes.show(job.at - now)}" }
}

// The amount to pour and the bottle to reach for, as far as the card gives them.
fn filling(job: Job, card: Card) -> Text? {
  if job.chore.bath() is none | some(:wash) { return none }
  if evening.short_stop_for(job) is not none {
    return if card.volume is some(volume) { "{volume} ml of water" } else { "water" }
  }

  match (card.volume, evening.bottle_on_card(job)) {
    (some(volume), some(bottle)) => "{volume} ml from {bottle.name}"
    (some(volume), none) => "{volume} ml"
    (none, some(bottle)) => "from {bottle.name}"
    (none, none) => none
  }
}
