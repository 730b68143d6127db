// The row of buttons for things other than moves.
import icons { Icon }
import ./pointing
import ./screens
import ./sound

pub view Tools() {
  <nav class="tools" aria-label="Tools">
    <Tool label="Forests" shortcut="F" on.click={screens.show(:atlas)}>
      <Icon name={icons.map}/><span>"Forests"</span>
    </Tool>
    <Tool
      label="Show heights"
      shortcut="N"
      aria-pressed={pointing.shows_heights}
      on.click={pointing.toggle_heights()}
    >
      <Icon name={icons.layers}/>
    </Tool>
    <Tool label="Sound" shortcut="M" aria-pressed={sound.is_on} on.click={sound.toggle()}>
      <Icon name={if sound.is_on { icons.volume_2 } else { icons.volume_x }}/>
    </Tool>
    <Tool label="How to play" shortcut="?" on.click={screens.show(:help)}>
      <Icon name={icons.circle_question_mark}/>
    </Tool>
  </nav>
}

view Tool(label: Str, shortcut: Str, children: view(), ...button) {
  <button aria-label={label} data-tip={label} data-tip-keys={shortcut} ...>children()</button>
}

pub view IconButton(label: Str, tip: Str, icon: icons.Drawing, ...button) {
  <button class="icon ghost" aria-label={label} data-tip={tip} ...><Icon name={icon}/></button>
}
