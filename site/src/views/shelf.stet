// The reusable bottles, with what each has treated and has been promised.
import icons { Icon }
import widgets/menus
import ../evening
import ../rules/bottle { Bottle }
import ../rules/bottle_draft { BottleDraft }
import ../rules/supply
import ../words
import ./board_menu { BoardMenu }
import ./bottle_form { BottleForm }

pub view Shelf() {
  var draft: BottleDraft? = none

  <section aria-label="Bottles">
    <header class="section-head">
      <h2>"Bottles"</h2>
      <p>"A roll is reserved when it's put on a card, and counted when it's poured."</p>
      <button class="small" on.click={@draft = BottleDraft {}}>
        <Icon name={icons.plus}/>"Add a bottle"
      </button>
    </header>
    <ul>
      for bottle in evening.board.bottles key bottle.id.serial {
        <BottleCard bottle={bottle} on.revise={@draft = bottle_draft.from_bottle(bottle)}/>
      }
    </ul>
    if evening.board.bottles.is_empty() {
      <p class="empty">"With no bottles, every bath is one-shot."</p>
    }
    if @draft is some(first) { <BottleForm first={first} on.close={@draft = none}/> }
  </section>
}

view BottleCard(bottle: Bottle, on.revise) {
  live reserved = evening.board.reserved(bottle.id)
  live free = evening.board.free_rolls(bottle)

  <li data-bath={bottle.id.bath}>
    <svg viewBox="0 0 56 96" aria-hidden="true">
      <path
        class="glass"
        d="M21 10h14v10c0 6 17 6 17 18v50a6 6 0 0 1-6 6H10a6 6 0 0 1-6-6V38c0-12 17-12 17-18z"
      />
      <rect class="cap" x="18" y="2" width="20" height="10" rx="2"/>
      unspent_height = 54 * (@free + @reserved) / bottle.capacity
      free_height = 54 * @free / bottle.capacity
      <rect
        class="unspent"
        x="8"
        y={90 - unspent_height}
        width="40"
        height={unspent_height}
        rx="3"
      />
      <rect class="free" x="8" y={90 - free_height} width="40" height={free_height} rx="3"/>
    </svg>
    <div>
      <h3>{bottle.name}</h3>
      <p class="count">"{bottle.treated} of {words.rolls(bottle.capacity)} treated"</p>
      <p class="promised">"{@reserved} reserved, {@free} free"</p>
      if bottle.volume is some(volume) {
        out = supply.ml_out(bottle, evening.board.started.runs)
        <p class="out" class.short={out > volume}>"{out} of {volume} ml out"</p>
      }
      <p class="rule">{describe_adjustment(bottle)}</p>
    </div>
    <BoardMenu aria-label="More for {bottle.name}" class="ghost icon small">
      view label() { <Icon name={icons.ellipsis}/> }
      <menus.MenuItem on.click={on.revise()}>"Edit the bottle"</menus.MenuItem>
      <menus.MenuItem on.click={refill(bottle)}>"Mix a fresh batch"</menus.MenuItem>
      <menus.MenuItem on.click={discard(bottle)}>"Discard"</menus.MenuItem>
    </BoardMenu>
  </li>
}

fn refill(bottle: Bottle) { evening.change_or_warn(board => board.refill(bottle.id)) }

fn discard(bottle: Bottle) {
  evening.change_or_warn(board => board.remove_bottle(bottle.id))
}

fn describe_adjustment(bottle: Bottle) -> Text {
  rule = bottle.adjustment
  if rule.percent == 0 { return "No time is added" }
  "+{rule.percent}% per {words.rolls(rule.per_rolls)}, now +{rule.percent_after(bottle.treated)}%"
}
