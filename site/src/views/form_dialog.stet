// The frame that the page's forms share. A stray click outside it doesn't lose what's been typed.
import widgets/dialog
import ../evening
import ../rules/board { Refusal }
import ../rules/typed { Mistake }
import ../words
import ./cue { FormCue }

// The form closes once `save` succeeds, and until then says why it failed. `caution` is for when
// the pour that's due would get this form refused.
pub view FormDialog(
  title: Str,
  caution: Text? = none,
  save: later nonblocking fn() fails Mistake | Refusal,
  children: view(),
  on.close,
) {
  var problem: Text? = none

  fn submit() {
    save() catch failure {
      @problem = match failure {
        Mistake(mistake) => mistake.message
        Refusal(refusal) => words.explain(refusal)
      }

      return
    }

    on.close()
  }

  <dialog.AlertDialog aria-label={title} class="form-dialog" on.close={on.close()}>
    <form on.submit={submit()}>
      <h2>{title}</h2>
      if evening.board.is_sample { <p class="muted">{words.sample_warning}</p> }
      children()
      if @problem is some(message) { <p class="alert danger" role="alert">{message}</p> }
      <footer>
        <button type="button" on.click={on.close()}>"Cancel"</button>
        <button class="primary">"Save"</button>
      </footer>
    </form>
    // This is drawn on top, but comes last so that the focus starts in the form's first field.
    <FormCue caution={caution}/>
  </dialog.AlertDialog>
}
