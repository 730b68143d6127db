// The dialog that gives the rules and the keys.
import icons { Icon }
import widgets/dialog { Dialog }
import widgets/shortcuts
import ./commands
import ./rules/scores { near_miss }
import ./screens

pub view Help() {
  <Dialog class="help" aria-label="How to play" on.close={screens.close()}>
    <header>
      <h2>"How to play"</h2>
      <button class="icon ghost" aria-label="Close" on.click={screens.close()}>
        <Icon name={icons.x}/>
      </button>
    </header>
    <p>
      "Each year the Amazon floods its forests, and pink river dolphins swim in among the trees. "
      "Reach your calf and bring it back to the main channel. Click or tap the water to swim. "
      "Swimming is free, and only changes of the river count."
    </p>
    <div class="help-columns">
      <ul>
        <Rule icon={icons.waves} title="Water">
          "It fills only the hollows that the river can get into. A pool that's cut off turns violet, and stays as high as its lowest rim."
        </Rule>
        <Rule icon={icons.tree_deciduous} title="Branches">
          "One closes the way once the water reaches its number. A log that's under it is held down."
        </Rule>
        <Rule icon={icons.chevrons_right} title="Logs">
          "After each change they drift along the arrows until something stops them, such as you. If two reach a tile together, the one that began further north goes first. Aground, a log is a dam one level high."
        </Rule>
        <Rule icon={icons.heart} title="Nobody is stranded">
          "The river won't move if that would leave either dolphin dry, or trapped under a branch."
        </Rule>
        <Rule icon={icons.star} title="Stars">
          "Par earns three, and up to {near_miss} changes more earns two. Undo and hints cost nothing."
        </Rule>
        <Rule icon={icons.pencil} title="Your own forests">
          "Under Forests you can start one, or copy any other. It's saved as you paint it. Once it has a par, you can play it and share it by a link."
        </Rule>
      </ul>
      <shortcuts.Sheet commands={commands.listed}/>
    </div>
  </Dialog>
}

view Rule(icon: icons.Drawing, title: Str, children: view()) {
  <li><Icon name={icon}/><p><strong>"{title}. "</strong>children()</p></li>
}
