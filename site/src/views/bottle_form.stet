// The form for a bottle, and for the club's time adjustment that goes with it.
import ../evening
import ../rules/baths { Bath }
import ../rules/bottle { Adjustment, Bottle, BottleId, Percent, Rolls, SomeRolls }
import ../words
import ./form_dialog { FormDialog }

pub view BottleForm(first: Bottle?, on.close) {
  var name: Text = first?.name else ""
  var bath: Bath = first?.id.bath else Bath.develop
  var capacity: SomeRolls? = first?.capacity
  var treated: Rolls? = first?.treated else 0
  var percent: Percent? = first?.adjustment.percent else 0
  var per_rolls: SomeRolls? = first?.adjustment.per_rolls else 1
  var problem: Text? = none
  live caution: Text? = if (first, evening.pour_due) is (some(seen), some(pour))
      and @treated != seen.treated
      and evening.bottle_for(pour)?.id == seen.id {
    "Save first. This pour will change the count that you're correcting."
  } else {
    none
  }

  fn entered() -> Bottle? {
    if @name.is_blank() { return none }
    Bottle {
      id: first?.id else BottleId { bath: @bath, serial: evening.board.free_serial() },
      name: @name.trim(),
      capacity: try @capacity,
      treated: try @treated,
      adjustment: Adjustment { percent: try @percent, per_rolls: try @per_rolls },
    }
  }

  fn save() {
    filled = entered() else {
      @problem = "Fill in every field."
      return
    }

    opened_on = copy first
    evening.change(board => match opened_on {
      some(seen) => board.revise_bottle(seen, filled)
      none => board.add_bottle(filled)
    }) catch refusal {
      @problem = words.explain(refusal)
      return
    }

    on.close()
  }

  <FormDialog
    title={if first is none { "A new bottle" } else { "Change a bottle" }}
    problem={@problem}
    caution={@caution}
    on.save={save()}
    on.close={on.close()}
  >
    <div class="field-pair">
      <label>"Name" <input value={edit @name}/></label>
      <label>
        "Holds"
        <select value={edit @bath} disabled={first is not none}>
          for choice in Bath.all {
            if choice != :wash { <option value={choice.name}>{choice.chemical}</option> }
          }
        </select>
      </label>
      <label>"Capacity in rolls" <input inputmode="numeric" value={edit @capacity}/></label>
      <label>"Rolls treated so far" <input inputmode="numeric" value={edit @treated}/></label>
      <label>"Add this % to the time" <input inputmode="numeric" value={edit @percent}/></label>
      <label>
        "After every so many rolls" <input inputmode="numeric" value={edit @per_rolls}/>
      </label>
    </div>
  </FormDialog>
}
