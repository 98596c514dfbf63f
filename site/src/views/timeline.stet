// The plan as a picture: a lane for each unfinished tank, and one for the volunteer's hands.
import ../evening
import ../rules/baths { Bath }
import ../rules/run { Run }
import ../rules/spans { Span }
import ../words

const most_marks = 6

live tanks = evening.plan.runs.filter(tank => not tank.is_done())

// The stretch of the evening that's drawn, which always includes the present.
live shown = Span {
  from: min(@tanks.map(tank => tank.start()).min() else evening.now, evening.now),
  to: max(@tanks.map(tank => tank.end()).max() else evening.now, evening.now) + 120,
}

pub view Timeline() {
  if @tanks.is_empty() { return }
  <section aria-label="The plan">
    <header class="section-head">
      <h2>"The plan"</h2>
      <p class="outlook">{outlook(@tanks)}</p>
      <ul class="legend">
        for bath in Bath.all { <li data-bath={bath}>{bath.label}</li> }
        <li>"Pour or shake"</li>
      </ul>
    </header>
    <div class="chart">
      <Axis/>
      for tank in @tanks key tank.card.number {
        <p class="name">
          <span class="tank-number">"{tank.card.number}"</span>
          <span class="owners">{tank.card.owners()}</span>
        </p>
        <svg
          class="lane"
          role="img"
          aria-label="From {words.time_of_day(tank.start())} to {words.time_of_day(tank.end())}"
        >
          for index, bath in Bath.all key bath {
            <rect
              class="bath"
              data-bath={bath}
              x="{place(tank.pours[index].from)}%"
              width="{share(tank.seconds_in(bath))}%"
              y="9"
              height="14"
            />
          }
          <Jobs tank={tank}/>
          <Present/>
        </svg>
      }
      <p class="name">"You"</p>
      <svg class="hands" role="img" aria-label="Every tank's pours and shakes together">
        for tank in @tanks key tank.card.number { <Jobs tank={tank}/> }
        <Present/>
      </svg>
    </div>
  </section>
}

view Axis() {
  <svg class="axis" aria-hidden="true">
    for mark in marks(@shown) {
      <text x="{place(mark)}%" y="13">{words.time_of_day(mark)}</text>
    }
  </svg>
}

view Jobs(tank: Run) {
  <g>
    for index, job in tank.jobs() key index {
      <rect
        class="job"
        x="{place(job.from)}%"
        width="{share(job.to - job.from - tank.pace.leeway)}%"
        y="5"
        height="22"
        rx="1"
      />
    }
  </g>
}

view Present() {
  <g>
    <rect class="past" width="{place(evening.now)}%" height="32"/>
    <rect class="present" x="{place(evening.now)}%" width="2" height="32"/>
  </g>
}

// Places and widths are percentages of the chart.
fn share(seconds: Int) -> F64 { F64(seconds * 10_000 / (@shown.to - @shown.from)) / 100.0 }
fn place(time: Int) -> F64 { share(time - @shown.from) }

// Round times to label, which are a multiple of five minutes apart.
fn marks(span: Span) -> List<Int> {
  step = (span.to - span.from).ceil_div(most_marks * 300) * 300
  first = span.from.ceil_div(step) * step
  List
    .filled_by(most_marks, index => first + index * step)
    .filter(mark => mark < span.to - step / 4)
}

fn outlook(runs: [Run]) -> Text {
  start = runs.map(tank => tank.start()).min() else return ""
  end = runs.map(tank => tank.end()).max() else return ""
  saved = (runs.sum(tank => tank.end() - tank.start()) - (end - start)) / 60
  finish = "Done at {words.time_of_day(end)}"
  if saved > 0 { "{finish}, {saved} min sooner than one tank at a time." } else { "{finish}." }
}
