import unicode
import widgets/dialog
import ../making
import ../rules/album
import ../rules/check { Approved }
import ../rules/titles { Title }
import ./lettering { Lettering }

// Asks for the title of a picture that has passed its check.
pub view Naming(approved: Approved) {
  var typed = ""
  var problem = ""

  fn hang_it() {
    trimmed: Text = unicode.trim(@typed)
    if titles.fault_in(trimmed) is some(fault) {
      @problem = fault
    } else if not making.finish(Title(trimmed), approved) {
      @problem = album.no_room
    }
  }

  <dialog.AlertDialog class="note" aria-label="Name your picture" on.close={making.abandon()}>
    <form on.submit={hang_it()}>
      <h2><Lettering words="A fair puzzle!"/></h2>
      <label>"Title" <input autofocus autocomplete="off" dir="auto" value={edit @typed}/></label>
      <p role="alert">{@problem}</p>
      <footer>
        <button type="button" on.click={making.abandon()}>"Cancel"</button>
        <button class="primary">"Hang it up"</button>
      </footer>
    </form>
  </dialog.AlertDialog>
}
