// The form for a bottle, and for the club's time adjustment that goes with it.
import ../evening
import ../rules/baths { Bath }
import ../rules/bottle { Adjustment, Bottle, BottleId, BottleVolume, Percent, Rolls, SomeRolls }
import ../rules/typed { Mistake, filled_in, whole_number, whole_number_or_blank }
import ../words
import ./form_dialog { FormDialog }

pub view BottleForm(first: Bottle?, on.close) {
  var name: Text = first?.name else ""
  var bath: Bath = first?.id.bath else Bath.develop
  var capacity = first.map(bottle => "{bottle.capacity}") else ""
  var treated = "{first?.treated else 0}"
  var percent = "{first?.adjustment.percent else 0}"
  var per_rolls = "{first?.adjustment.per_rolls else 1}"
  var volume = first?.volume.map(ml => "{ml}") else ""
  var problem: Text? = none
  live caution: Text? = if (first, evening.pour_due) is (some(seen), some(pour))
      and @treated.trim().to_int() != Int(seen.treated)
      and evening.bottle_on_card(pour)?.id == seen.id {
    "Save first. This pour will change the count that you're correcting."
  } else {
    none
  }

  fn entered() -> Bottle {
    Bottle {
      id: first?.id else BottleId { bath: @bath, serial: evening.board.free_serial() },
      name: filled_in(@name),
      capacity: SomeRolls.of(whole_number(@capacity))
        else fail Mistake { message: "A capacity is 1 to 999 rolls." },
      treated: Rolls.of(whole_number(@treated))
        else fail Mistake { message: "A count is 0 to 999 rolls." },
      adjustment: Adjustment {
        percent: Percent.of(whole_number(@percent))
          else fail Mistake { message: "Add 0 to 100 percent." },
        per_rolls: SomeRolls.of(whole_number(@per_rolls))
          else fail Mistake { message: "Add it after every 1 to 999 rolls." },
      },
      volume: parse_volume(@volume),
    }
  }

  fn save() {
    filled = entered() catch mistake {
      @problem = mistake.message
      return
    }

    opened_on = copy first
    evening.change(board => match opened_on {
      some(seen) => board.revise_bottle(seen, filled)
      none => board.add_bottle(filled)
    }) catch refusal {
      @problem = words.explain(refusal)
      return
    }

    on.close()
  }

  <FormDialog
    title={if first is none { "A new bottle" } else { "Change a bottle" }}
    problem={@problem}
    caution={@caution}
    on.save={save()}
    on.close={on.close()}
  >
    <div class="field-pair">
      <label>"Name" <input value={edit @name}/></label>
      <label>
        "Holds"
        <select value={edit @bath} disabled={first is not none}>
          for choice in Bath.all {
            if choice != :wash { <option value={choice.name}>{choice.chemical}</option> }
          }
        </select>
      </label>
      <label>"Capacity in rolls" <input inputmode="numeric" value={edit @capacity}/></label>
      <label>"Rolls treated so far" <input inputmode="numeric" value={edit @treated}/></label>
      <label>"Add this % to the time" <input inputmode="numeric" value={edit @percent}/></label>
      <label>
        "After every so many rolls" <input inputmode="numeric" value={edit @per_rolls}/>
      </label>
    </div>
    <label>
      "Volume in ml"
      <input inputmode="numeric" placeholder="Never short, if left blank" value={edit @volume}/>
    </label>
  </FormDialog>
}

fn parse_volume(text: Str) -> BottleVolume? {
  ml = try whole_number_or_blank(text)
  volume = BottleVolume.of(ml)
    else fail Mistake { message: "A bottle's volume is 100 to 20000 ml." }
  volume
}
