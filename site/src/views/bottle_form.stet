// The form for a bottle, and for the club's time adjustment that goes with it.
import ../evening
import ../rules/baths { Bath }
import ../rules/bottle_draft { BottleDraft }
import ./form_dialog { FormDialog }

pub view BottleForm(first: BottleDraft, on.close) {
  var draft = first
  live caution: Text? = if (first.seen, evening.pour_due) is (some(seen), some(pour))
      and @draft.treated.trim().to_int() != Int(seen.treated)
      and evening.bottle_on_card(pour)?.id == seen.id {
    "Save first. This pour will change the count that you're correcting."
  } else {
    none
  }

  fn save() {
    (seen, bottle) = (copy first.seen, @draft.to_bottle(evening.board.free_serial()))
    evening.change(board => match seen {
      some(was) => board.revise_bottle(was, bottle)
      none => board.add_bottle(bottle)
    })
  }

  <FormDialog
    title={if first.seen is none { "A new bottle" } else { "Change a bottle" }}
    caution={@caution}
    save={save}
    on.close={on.close()}
  >
    <div class="field-pair">
      <label>"Name" <input value={edit @draft.name}/></label>
      <label>
        "Holds"
        <select value={edit @draft.bath} disabled={first.seen is not none}>
          for choice in Bath.all {
            if choice != :wash { <option value={choice.name}>{choice.chemical}</option> }
          }
        </select>
      </label>
      <label>"Capacity in rolls" <input inputmode="numeric" value={edit @draft.capacity}/></label>
      <label>"Rolls treated so far" <input inputmode="numeric" value={edit @draft.treated}/></label>
      <label>
        "Add this % to the time" <input inputmode="numeric" value={edit @draft.percent}/>
      </label>
      <label>
        "After every so many rolls" <input inputmode="numeric" value={edit @draft.per_rolls}/>
      </label>
    </div>
    <label>
      "Volume in ml"
      <input
        inputmode="numeric"
        placeholder="Never short, if left blank"
        value={edit @draft.volume}
      />
    </label>
  </FormDialog>
}
