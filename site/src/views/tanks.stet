// Every tank's card, in the order in which they start.
import icons { Icon }
import ../evening
import ../keys
import ../rules/card_draft { CardDraft }
import ./tank_card { TankCard }
import ./tank_form { TankForm }

var draft: CardDraft? = none

fn add_tank() {
  last = evening.plan.runs.last()?.card
  @draft = card_draft.blank(last.map(card => card.limited_to(evening.board.bottles)))
}

pub view Tanks() {
  <section aria-label="Tanks">
    <header class="section-head">
      <h2>"Tanks"</h2>
      <p>
        "Only tanks 1 to {keys.last_with_key} have keys. Press a tank's number first, and then pour."
      </p>
      if evening.plan.runs.any(tank => tank.is_done()) {
        <button class="small" on.click={evening.change_or_warn(board => board.clear_finished())}>
          "Clear finished tanks"
        </button>
      }
      <button class="small" on.click={add_tank()}><Icon name={icons.plus}/>"Add a tank"</button>
    </header>
    <div class="cards">
      for tank in evening.plan.runs key tank.card.number {
        <TankCard tank={tank} on.revise={@draft = card_draft.from_card(tank.card)}/>
      }
    </div>
    if evening.plan.runs.is_empty() { <p class="empty">"No tanks are loaded."</p> }
    if @draft is some(first) { <TankForm first={first} on.close={@draft = none}/> }
  </section>
}
