// The button and the dialog that rename a made forest.
import icons
import unicode
import ./form { FormDialog }
import ./library
import ./rules/made { Name, longest_name }
import ./tools { IconButton }

pub view Rename(id: Str, name: Str) {
  var is_open = false

  <IconButton
    label="Rename {name}"
    tip="Rename"
    icon={icons.text_cursor_input}
    on.click={@is_open = true}
  />
  if @is_open {
    <NameDialog id={id} name={name} on.close={@is_open = false}/>
  }
}

view NameDialog(id: Str, name: Str, on.close) {
  var typed: Text = name
  var refusal: Text? = none

  fn save() {
    accepted = Name.of(unicode.trim(@typed)) else {
      @refusal = "A name has 1 to {longest_name} characters."
      return
    }

    library.rename(id, accepted)
    on.close()
  }

  <FormDialog title="Rename the forest" refusal={@refusal} on.save={save()} on.close={on.close()}>
    <label>"Name" <input autofocus autocomplete="off" value={edit @typed}/></label>
  </FormDialog>
}
