// Links to homemade pictures. The picture is the address's fragment, which no server ever sees.
import browser
import router
import ./checking
import ./game
import ./homemade
import ./rules/album
import ./rules/link
import ./rules/pages { Page }

const damaged = "This link is damaged, so ask your friend to send it again."
const too_much = "This link's picture uses more than the blank page allows."
const unfair = "This link's picture didn't pass the check for a fair puzzle."

pub type Opening = checking(share_done: F64) | refused(reason: Text)

pub var opening: Opening? = none

pub fn address_of(code: Str) -> Text { "{window.origin}/#{code}" }

// A test can't make the browser's clipboard refuse, so it stands in for this.
pub port Copier {
  write(text: Str) within 5s -> copied | refused
}

pub data BrowserCopier {}

pub BrowserCopier is Copier {
  fn write(self, text: Str) -> Copier.write {
    if await Clipboard.write(text) { :copied } else { :refused }
  }
}

// A link leaves the address once it's dealt with, or a reload would bring back a picture that had
// been taken down.
task follow_link {
  restart on router.fragment()

  if @opening is some(:checking(_)) { @opening = none }
  code = router.fragment()
  if code.is_empty() { return }
  match await receive(code) {
    :refused(reason) => @opening = :refused(reason)
    :hung(page) => {
      @opening = none
      game.turn_to(page)
    }
  }

  router.replace("/")
}

type Receipt = hung(Page) | refused(Text)

fn receive(code: Str) -> Receipt {
  titled = link.read(code) else return :refused(damaged)
  if not titled.design.is_buildable() { return :refused(too_much) }
  if homemade.find(titled) is some(page) { return :hung(page) }
  if homemade.is_full { return :refused(album.no_room) }
  :passed(approved) = await checking.examine(titled.design, share => @opening = :checking(share))
    else return :refused(unfair)
  :hung(homemade.hang_once(titled.title, approved) else return :refused(album.no_room))
}

// Stops a link's check, or puts its refusal away.
pub fn dismiss() {
  @opening = none
  router.replace("/")
}
