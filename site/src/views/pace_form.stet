// The form for how much time the plan allows the volunteer.
import ../evening
import ../rules/pace_draft { PaceDraft }
import ./form_dialog { FormDialog }

pub view PaceForm(first: PaceDraft, on.close) {
  var draft = first

  fn save() {
    (seen, pace) = (first.seen, @draft.to_pace())
    evening.change(board => board.replace_pace(seen, pace))
  }

  <FormDialog title="How fast do you work?" save={save} on.close={on.close()}>
    <label>
      "Seconds for a pour"
      <input id="pour-seconds" inputmode="numeric" value={edit @draft.pour_seconds}/>
      <small>"That's draining a tank, filling it and giving it its first shake."</small>
    </label>
    <label>
      "Seconds of leeway"
      <input id="leeway" inputmode="numeric" value={edit @draft.leeway}/>
      <small>
        "This is kept free after each job, and a press that's off by less counts as on time."
      </small>
    </label>
    <p class="muted">"Tanks that have started keep the pace that they began with."</p>
  </FormDialog>
}
