// One tank on the board: its rolls, its countdown and its baths.
import icons { Icon }
import locale
import widgets/dialog
import widgets/menus
import ../evening
import ../keys
import ../pouring
import ../rules/agenda
import ../rules/baths { Bath }
import ../rules/card { Card }
import ../rules/minutes
import ../rules/run { Run }
import ./board_menu { BoardMenu }
import ./tank_picture { TankPicture }
import ../words

pub view TankCard(tank: Run, on.revise) {
  live is_shaking = tank.is_wet()
    and tank.timing(evening.now) != :late
    and tank.shakes.any(shake => shake.from <= evening.now < shake.to - tank.pace.leeway)
  live awaited = evening.plan.awaited_by(tank.card.number, evening.board.bottles, evening.now)

  <article
    aria-label="Tank {tank.card.number}"
    data-bath={tank.bath()}
    class.wet={tank.is_wet()}
    class.late={tank.timing(evening.now) == :late}
  >
    <header>
      <span class="tank-number">"{tank.card.number}"</span>
      <div>
        <h3>{tank.card.owners()}</h3>
        <p class="films">{films(tank.card)}</p>
        if tank.card.volume is some(volume) { <p class="volume">"{volume} ml tank"</p> }
      </div>
      <BoardMenu aria-label="More for tank {tank.card.number}" class="ghost icon small">
        view label() { <Icon name={icons.ellipsis}/> }
        if tank.made == 0 {
          <menus.MenuItem on.click={on.revise()}>"Edit the card"</menus.MenuItem>
        }
        if tank.is_wet() {
          <menus.MenuItem on.click={pouring.add_minute(tank)}>"One more minute"</menus.MenuItem>
        }
        <menus.MenuItem on.click={take_off(tank)}>"Take off the board"</menus.MenuItem>
      </BoardMenu>
    </header>
    if not @awaited.is_empty() {
      <p class="awaited">"Waiting for {locale.list(@awaited.map(bottle => bottle.name))}"</p>
    }
    <div class="state">
      <TankPicture rolls={tank.card.rolls.size} bath={tank.bath()} is_shaking={@is_shaking}/>
      (caption, figure) = status(tank, evening.now)
      <p><span>"{caption} "</span><strong>{figure}</strong></p>
    </div>
    <ol>
      for bath in Bath.all { <BathRow tank={tank} bath={bath}/> }
    </ol>
    if not tank.is_done() {
      if not keys.has_key(tank.card.number) { <p>"No key. Use Space or this button."</p> }
      label = words.instruction(agenda.chore_of_pour(tank.made))
      <button
        aria-label="Tank {tank.card.number}: {label}"
        on.click={pouring.press(tank.card.number)}
      >
        {label}
        if keys.has_key(tank.card.number) { <kbd>"{tank.card.number}"</kbd> }
      </button>
    }
  </article>
}

action take_off(tank: Run) {
  skip if running

  number = tank.card.number
  if tank.is_wet()
      and not await dialog.confirm(
        "Stop timing tank {number}?",
        detail: "Its film is still in a bath.",
        accept: "Stop timing it",
        is_destructive: true,
      ) {
    return
  }

  if evening.is_current_or_warn(tank) { evening.change_or_warn(board => board.remove_tank(number)) }
}

view BathRow(tank: Run, bath: Bath) {
  <li
    data-bath={bath}
    class.current={tank.is_in(bath)}
    style.background-size="{percent_done(tank, bath, evening.now)}% 100%"
  >
    <b>{bath.label}</b>
    <small>{source(tank, bath)}</small>
    supplied = tank.card.step(bath).seconds
    if tank.seconds_in(bath) != supplied {
      <em tabindex="0" data-tip={explain_time(tank, bath)}>"{minutes.show(supplied)} →"</em>
    }
    <time>{minutes.show(tank.seconds_in(bath))}</time>
  </li>
}

fn films(card: Card) -> Text {
  var counts = Map<Text, Int>()
  for roll in card.rolls { counts.get_or_insert(roll.film, 0) += 1 }
  counts
    .map((film, count) => if film.is_empty() { words.rolls(count) } else { "{count} × {film}" })
    .join(", ")
}

// A caption, and the large figure that goes under it.
fn status(tank: Run, now: Int) -> (Text, Text) {
  due = tank.due() else return ("Hung up at {words.time_of_day(tank.end())}", "Done")
  left = minutes.show(max(due - now, 0))
  match tank.bath() {
    none if due <= now => ("Can start now", "Ready")
    none => ("Starts at {words.time_of_day(due)}, in", left)
    some(bath) if tank.timing(now) == :late => ("{bath.progress}, over by", minutes.show(now - due))
    some(bath) => (bath.progress, left)
  }
}

fn source(tank: Run, bath: Bath) -> Text {
  id = tank.card.step(bath).bottle else return if bath == :wash { "water" } else { "one-shot" }
  evening.board.bottle(id)?.name else "a discarded bottle"
}

// Says how a bath's supplied time became the one that's shown.
fn explain_time(tank: Run, bath: Bath) -> Text {
  (supplied, adjusted) = (tank.card.step(bath).seconds, tank.times[Int(bath)])
  added = tank.added[Int(bath)]
  drift = tank.seconds_in(bath) - adjusted - added
  var text = "{minutes.show(supplied)} supplied"
  if adjusted > supplied {
    text += ", plus {minutes.show(adjusted - supplied)} for a used bottle"
  }

  if added > 0 { text += ", plus {minutes.show(added)} that you added" }
  if drift > 0 {
    text += ", plus {minutes.show(drift)} waiting for your hands"
  }

  if drift < 0 { text += ", cut short by {minutes.show(-drift)}" }
  text
}

fn percent_done(tank: Run, bath: Bath, now: Int) -> Int {
  if tank.has_yet_to_reach(bath) { return 0 }
  if tank.has_left(bath) { return 100 }
  ((now - tank.pours[Int(bath)].from) * 100 / tank.seconds_in(bath)).clamp(0, 100)
}
