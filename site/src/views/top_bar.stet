// The page's name, and the controls that belong to no one tank.
import icons { Icon }
import widgets/dialog
import widgets/menus
import ../evening
import ../rules/pace_draft { PaceDraft }
import ../words
import ./board_menu { BoardMenu }
import ./key_list { KeyList }
import ./pace_form { PaceForm }

pub view TopBar() {
  var draft: PaceDraft? = none
  var shows_keys = false

  <header>
    <h1>"Darkroom Bath Board"</h1>
    <div class="tools">
      <button
        class="ghost icon"
        aria-label="Undo"
        data-tip="Undo"
        disabled={not evening.can_undo}
        on.click={evening.step_back()}
      >
        <Icon name={icons.undo_2}/>
      </button>
      <button
        class="ghost icon"
        aria-label="Redo"
        data-tip="Redo"
        disabled={not evening.can_redo}
        on.click={evening.step_forward()}
      >
        <Icon name={icons.redo_2}/>
      </button>
      <BoardMenu aria-label="Settings" class="ghost icon">
        view label() { <Icon name={icons.settings}/> }
        <menus.MenuItem on.click={@draft = pace_draft.from_pace(evening.board.pace)}>
          "Your pace"
        </menus.MenuItem>
        <menus.MenuItem on.click={@shows_keys = true}>"Keys"</menus.MenuItem>
        <menus.MenuItem on.click={ask_to_empty()}>"Empty the board"</menus.MenuItem>
      </BoardMenu>
    </div>
  </header>
  if @draft is some(first) { <PaceForm first={first} on.close={@draft = none}/> }
  if @shows_keys { <KeyList on.close={@shows_keys = false}/> }
}

pub view SampleNotice() {
  if not evening.board.is_sample { return }
  <aside class="banner">
    <p>
      if evening.is_unreadable { "Your saved board couldn't be read. " }
      {words.sample_warning}
    </p>
    <button class="small" on.click={start_own()}>"Start my own"</button>
    <button class="small" on.click={evening.change_or_warn(board => board.keep())}>
      "Keep this board"
    </button>
  </aside>
}

fn start_own() {
  if evening.is_untouched_sample() { empty_board() } else { ask_to_empty() }
}

fn empty_board() { evening.change_or_warn(it => it = it.emptied()) }

action ask_to_empty() {
  skip if running

  if await dialog.confirm(
    "Remove every tank and bottle?",
    accept: "Remove them",
    is_destructive: true,
  ) {
    empty_board()
  }
}
