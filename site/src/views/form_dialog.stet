// The frame that the page's forms share. A stray click outside it doesn't lose what's been typed.
import widgets/dialog
import ../evening
import ../words
import ./cue { FormCue }

// `caution` is for when the pour that's due would get this form refused.
pub view FormDialog(
  title: Str,
  problem: Text?,
  caution: Text? = none,
  children: view(),
  on.save,
  on.close,
) {
  <dialog.AlertDialog aria-label={title} class="form-dialog" on.close={on.close()}>
    <form on.submit={on.save()}>
      <h2>{title}</h2>
      if evening.board.is_sample { <p class="muted">{words.sample_warning}</p> }
      children()
      if problem is some(message) { <p class="alert danger" role="alert">{message}</p> }
      <footer>
        <button type="button" on.click={on.close()}>"Cancel"</button>
        <button class="primary">"Save"</button>
      </footer>
    </form>
    // This is drawn on top, but comes last so that the focus starts in the form's first field.
    <FormCue caution={caution}/>
  </dialog.AlertDialog>
}
