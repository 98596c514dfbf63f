// Every tank's card, in the order in which they start.
import ../evening
import ./tank_card { TankCard }

pub view Tanks() {
  <section aria-label="Tanks">
    <header class="section-head"><h2>"Tanks"</h2></header>
    <div class="cards">
      for tank in evening.plan.runs key tank.card.number { <TankCard tank={tank}/> }
    </div>
  </section>
}
