// What can be done with a homemade picture.
import icons { Icon }
import widgets/dialog
import ../homemade
import ../rules/album { Page }

pub view KeepsakeTools(page: Page) {
  <div class="keepsake">
    <button on.click={ask_to_take_down(page)}><Icon name={icons.trash_2}/>"Take it down"</button>
  </div>
}

action ask_to_take_down(page: Page) {
  skip if running

  is_sure = await dialog.confirm(
    "Take down “{page.picture.title}”?",
    detail: "Its tower and its solved mark go with it.",
    accept: "Yes, take it down",
    decline: "Keep it",
    is_destructive: true,
  )

  if is_sure { homemade.take_down(page.id) }
}
