import widgets/dialog
import ../sharing
import ./lettering { Lettering }

// This covers the page, so that a friend doesn't start on another picture and then lose their
// place.
pub view Arrival() {
  if sharing.opening is some(opening) {
    <dialog.AlertDialog
      class="note stack"
      aria-label="A friend's picture"
      on.close={sharing.dismiss()}
    >
      <h2><Lettering words="A picture for you"/></h2>
      <p role="alert">
        {if opening is :refused(reason) { reason } else { "Checking that it's a fair puzzle…" }}
      </p>
      if opening is :checking(share_done) {
        <progress aria-label="Checking the picture" value={share_done}></progress>
      }
      <button on.click={sharing.dismiss()}>
        if opening is :checking(_) { "Cancel" } else { "OK" }
      </button>
    </dialog.AlertDialog>
  }
}
