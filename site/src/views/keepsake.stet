// What can be done with a homemade picture.
import browser
import icons { Icon }
import widgets/dialog
import ../homemade
import ../rules/pages { Page }
import ../sharing { Copier }

pub view KeepsakeTools(page: Page) {
  // This is none until it's been tried.
  var was_copied: Bool? = none

  code = page.code else return

  <div class="keepsake">
    <button on.click={@was_copied = await Copier.write(sharing.address_of(code)) is :copied}>
      <Icon name={icons.link}/>"Copy link"
    </button>
    <button on.click={ask_to_take_down(page)}><Icon name={icons.trash_2}/>"Take it down"</button>
    <p role="status">
      if @was_copied is some(it_was) {
        {
          if it_was {
            "Copied. Now send it to a friend."
          } else {
            "It couldn't be copied, so here it is."
          }
        }
      }
    </p>
    if @was_copied == false {
      <input
        readonly
        autofocus
        aria-label="Link"
        value={sharing.address_of(code)}
        on.mount={element.select()}
      />
    }
  </div>
}

action ask_to_take_down(page: Page) {
  skip if running

  is_sure = await dialog.confirm(
    "Take down “{page.picture.title}”?",
    detail: "Its tower and its solved mark go with it.",
    accept: "Yes, take it down",
    decline: "Keep it",
    is_destructive: true,
  )

  if is_sure { homemade.take_down(page.id) }
}
