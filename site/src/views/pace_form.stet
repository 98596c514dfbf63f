// The form for how much time the plan allows the volunteer.
import ../evening
import ../rules/baths { AllowedLeeway, AllowedPace, Pace, PourSeconds, longest_leeway }
import ../rules/board { Refusal }
import ../rules/typed { Mistake, whole_number }
import ../words
import ./form_dialog { FormDialog }

pub view PaceForm(on.close) {
  var opened_on = evening.board.pace
  var pour_seconds = "{evening.board.pace.pour_seconds}"
  var leeway = "{evening.board.pace.leeway}"
  var problem: Text? = none

  fn entered() -> AllowedPace {
    Pace {
      pour_seconds: PourSeconds.of(whole_number(@pour_seconds))
        else fail Mistake { message: "A pour takes 5 to 120 seconds." },
      leeway: AllowedLeeway.of(whole_number(@leeway))
        else fail Mistake { message: "The leeway is 2 to {longest_leeway} seconds." },
    }
  }

  fn save() {
    pace = entered() catch mistake {
      @problem = mistake.message
      return
    }

    seen = @opened_on
    evening.change(board => {
      if board.pace != seen { fail Refusal.out_of_date }
      board.set_pace(pace)
    }) catch refusal {
      @problem = words.explain(refusal)
      return
    }

    on.close()
  }

  <FormDialog
    title="How fast do you work?"
    problem={@problem}
    on.save={save()}
    on.close={on.close()}
  >
    <label>
      "Seconds for a pour"
      <input id="pour-seconds" inputmode="numeric" value={edit @pour_seconds}/>
      <small>"That's draining a tank, filling it and giving it its first shake."</small>
    </label>
    <label>
      "Seconds of leeway"
      <input id="leeway" inputmode="numeric" value={edit @leeway}/>
      <small>
        "This is kept free after each job, and a press that's off by less counts as on time."
      </small>
    </label>
    <p class="muted">"Tanks that have started keep the pace that they began with."</p>
  </FormDialog>
}
