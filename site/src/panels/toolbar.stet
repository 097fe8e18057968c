// The buttons that act on the street as a whole.
import icons { Icon }
import widgets/menus { Menu, MenuItem }
import ../examples { Example }
import ../opening
import ../rules/street { Street }
import ../sharing { ShareButton }
import ./undo_buttons { UndoButtons }

pub view Toolbar() {
  <div class="row toolbar">
    <UndoButtons/>
    <Menu class="ghost">
      view label() { "Examples" <Icon name={icons.chevron_down}/> }
      for example in Example.all {
        <MenuItem on.click={open_example(example)}>{example.title}</MenuItem>
      }
    </Menu>
    <button on.click={start_afresh()}><Icon name={icons.house_plus}/>"New street"</button>
    <ShareButton/>
  </div>
}

action open_example(example: Example) {
  skip if running

  _ = await opening.open(example.street(), "Open {example.title}?")
}

action start_afresh() {
  skip if running

  if await opening.open(Street(), "Start a new street?") { Window.focus("helper") }
}
