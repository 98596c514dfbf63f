// The form for a tank's card.
import icons { Icon }
import ../evening
import ../rules/baths { Bath, Rhythm }
import ../rules/bottle { BottleId }
import ../rules/card { Roll }
import ../rules/card_draft { CardDraft, StepDraft }
import ../rules/minutes
import ./form_dialog { FormDialog }

pub view TankForm(first: CardDraft, on.close) {
  var draft = first
  live title = if first.seen is some(card) { "Tank {card.number}'s card" } else { "A new tank" }
  live caution: Text? = if evening.pour_due is some(pour)
      and pour.chore == :pour(:develop)
      and first.seen?.number == pour.number {
    "Save first. A card can't be changed once its tank has started."
  } else {
    none
  }

  fn save() {
    (seen, card) = (copy first.seen, @draft.to_card())
    evening.change(board => match seen {
      some(was) => board.replace_card(was, card)
      none => board.add_card(card)
    })
  }

  <FormDialog title={@title} caution={@caution} save={save} on.close={on.close()}>
    <RollFields rolls={edit @draft.rolls}/>
    for index, bath in Bath.all key bath {
      // allow(old-index): The four baths never change places.
      <StepFields bath={bath} step={edit @draft.steps[index]}/>
    }
    <label>
      "Shaking in the developer"
      <select value={edit @draft.rhythm}>
        for rhythm in Rhythm.all { <option value={rhythm.name}>{rhythm.label}</option> }
      </select>
    </label>
    <label>
      "Tank volume in ml"
      <input
        inputmode="numeric"
        placeholder="A whole bottle, if left blank"
        value={edit @draft.volume}
      />
    </label>
  </FormDialog>
}

view RollFields(edit rolls: List<Roll>) {
  // The rolls in one tank are usually alike, so a new one begins as a copy of the last.
  fn add_roll() { @rolls.push(copy @rolls[@rolls.size - 1]) }

  <div class="rolls" role="group" aria-label="Rolls">
    for index in 0..@rolls.size {
      <div class="roll">
        <input
          aria-label="Member for roll {index + 1}"
          placeholder="Whose roll?"
          value={edit @rolls[index].member}
        />
        <input
          aria-label="Film for roll {index + 1}"
          placeholder="Film (optional)"
          value={edit @rolls[index].film}
        />
        <button
          type="button"
          class="ghost icon"
          aria-label="Remove roll {index + 1}"
          disabled={@rolls.size == 1}
          on.click={_ = @rolls.remove(index)}
        >
          <Icon name={icons.x}/>
        </button>
      </div>
    }
    <button type="button" class="small" on.click={add_roll()}>
      <Icon name={icons.plus}/>"Add a roll"
    </button>
  </div>
}

view StepFields(bath: Bath, edit step: StepDraft) {
  live reading = minutes.parse(@step.time).map(seconds => minutes.spell(seconds)) else ""

  <div class="step" data-bath={bath}>
    <b>{bath.label}</b>
    <input
      aria-label="{bath.label} time"
      placeholder="m:ss"
      autocomplete="off"
      value={edit @step.time}
    />
    <small>{@reading}</small>
    if bath != :wash {
      <select aria-label="{bath.label} bottle" value={edit @step.serial}>
        <option value="">"One-shot"</option>
        if @step.serial is some(serial)
            and evening.board.bottle(BottleId { bath, serial }) is none {
          <option value="{serial}">"A discarded bottle"</option>
        }
        for bottle in evening.board.bottles key bottle.id.serial {
          if bottle.id.bath != bath { continue }
          free = evening.board.free_rolls(bottle)
          <option value="{bottle.id.serial}">"{bottle.name} ({free} free)"</option>
        }
      </select>
    }
  </div>
}
