// The button and the dialog that rename a made forest.
import icons
import unicode
import widgets/dialog { Dialog }
import ./library
import ./rules/made { Name, longest_name }
import ./tools { IconButton }

pub view Rename(id: Str, name: Str) {
  var is_open = false

  <IconButton
    label="Rename {name}"
    tip="Rename"
    icon={icons.text_cursor_input}
    on.click={@is_open = true}
  />
  if @is_open {
    <NameDialog id={id} name={name} on.close={@is_open = false}/>
  }
}

view NameDialog(id: Str, name: Str, on.close) {
  var typed: Text = name
  var is_refused = false

  fn save() {
    accepted = Name.of(unicode.trim(@typed)) else {
      @is_refused = true
      return
    }

    library.rename(id, accepted)
    on.close()
  }

  <Dialog class="brief" aria-label="Rename the forest" on.close={on.close()}>
    <h2>"Rename the forest"</h2>
    <form on.submit={save()}>
      <label>"Name" <input autofocus autocomplete="off" value={edit @typed}/></label>
      if @is_refused {
        <p class="trouble" role="alert">"A name has 1 to {longest_name} characters."</p>
      }
      <footer>
        <button type="button" on.click={on.close()}>"Cancel"</button>
        <button class="primary">"Save"</button>
      </footer>
    </form>
  </Dialog>
}
