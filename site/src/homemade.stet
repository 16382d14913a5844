// The homemade pictures that this browser keeps. Their towers and marks are in progress.stet.
import page
import storage
import ./progress
import ./rules/album { Album }
import ./rules/check { Approved }
import ./rules/link { Titled }
import ./rules/pages { Page }
import ./rules/titles { Title }

// This is apart from the towers, so that hanging a picture never writes over one. Its key
// has to stay, since people's albums are saved under it.
live saved = storage.slot("leaning-pink-tower-wall", Album())

pub live pages = @saved.value.pages()
pub live is_full = @saved.value.is_full()

pub fn find(titled: Titled) -> Page? { @saved.value.find(titled) }

// Gives none if the album is full.
pub fn hang(title: Title, approved: Approved) -> Page? {
  id = page.uuid()
  @saved.change(it => it.hang(id, title, approved))
}

// The same as `hang`, unless another tab has just hung this very picture.
pub fn hang_once(title: Title, approved: Approved) -> Page? {
  (id, titled) = (page.uuid(), Titled { title, design: approved.design })
  @saved.change(it => it.find(titled) else it.hang(id, title, approved))
}

pub fn take_down(id: Str) {
  @saved.change(it => it.take_down(id))
  progress.forget(id)
}
