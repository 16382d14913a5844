import icons { Icon }
import widgets/dialog
import widgets/shortcuts
import ../commands
import ./lettering { Lettering }

pub view Help() {
  var is_open = false

  <button class="icon" aria-label="How to play" data-tip="How to play" on.click={@is_open = true}>
    "?"
  </button>
  if @is_open {
    <dialog.Dialog class="help" aria-label="Help" on.close={@is_open = false}>
      <header>
        <h2><Lettering words="How to play"/></h2>
        <button class="icon" aria-label="Close" on.click={@is_open = false}>
          <Icon name={icons.x}/>
        </button>
      </header>
      <ol>
        <li>
          "Drag things from the tray until there's a cup in each dashed outline. Its star shows the color that it should end up. You needn't use everything."
        </li>
        <li>
          "Hold the lemon until it's dry, as slowly as you like. It drips over the highest cup."
        </li>
        <li>
          "Lemon turns purple juice pink. Baking soda turns it blue-green, and foams when lemon finds it."
        </li>
        <li>
          "A cup that's off balance leans as it gets heavy, pours, and recovers. A straight one only dribbles down its own side."
        </li>
        <li>
          "The pencil opens a blank page. Build and squeeze a tower there, and you can make it a picture to send to a friend."
        </li>
      </ol>
      <shortcuts.Sheet commands={commands.all}/>
    </dialog.Dialog>
  }
}
