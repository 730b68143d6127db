// A dialog that asks for one thing, with Cancel and Save.
import widgets/dialog { Dialog }

// `children` is the field. The caller closes the dialog once it has saved, or else gives a refusal.
pub view FormDialog(title: Str, refusal: Text?, children: view(), on.save, on.close) {
  <Dialog class="brief" aria-label={title} on.close={on.close()}>
    <h2>{title}</h2>
    <form on.submit={on.save()}>
      children()
      if refusal is some(reason) { <p class="trouble" role="alert">{reason}</p> }
      <footer>
        <button type="button" on.click={on.close()}>"Cancel"</button>
        <button class="primary">"Save"</button>
      </footer>
    </form>
  </Dialog>
}
