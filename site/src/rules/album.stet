// The album holds a player's homemade pictures, in the order that they were hung.
import json { Json }
import ./check { Approved }
import ./link { Titled }
import ./pages { Page }
import ./picture { Picture }
import ./stack { settle }
import ./titles { Title }

pub const most_pictures = 30

pub const no_room =
  "The album is full, so take one of its {most_pictures} homemade pictures down to make room."

// A picture is kept as the text of its link, so one that's been tampered with can't be read.
data Hung { id: Text, code: Text }

pub type Album { hung: List<Hung> = [] }

pub Album is Json

pub fn Album.new() -> Album { Album {} }

fn Hung.page(self) -> Page? {
  titled = try link.read(@code)
  if not titled.design.is_buildable() { return none }
  Page { id: @id, picture: titled.design.picture(title: titled.title), code: @code }
}

pub fn Album.pages(self) -> List<Page> { @hung.filter_map(it => it.page()) }

pub fn Album.is_full(self) -> Bool { @pages().size >= most_pictures }

// The first picture with this title and design, which has to be a buildable one.
pub fn Album.find(self, titled: Titled) -> Page? {
  wanted = titled.design.picture(title: titled.title)
  @pages().first_where(page => are_alike(page.picture, wanted))
}

// One tower can be put together in several orders, so this goes by where its pieces stand.
fn are_alike(a: Picture, b: Picture) -> Bool {
  (ours, theirs) = (settle(a.solution), settle(b.solution))
  a.title == b.title
    and ours.size == theirs.size
    and ours.all(spot => theirs.any(other => other.piece == spot.piece and other.base == spot.base))
    and a.goals.all(goal => b.goals.has(goal))
}

// Gives none if there's no room. No picture may ever have had this id before.
pub fn Album.hang(edit self, id: Str, title: Title, approved: Approved) -> Page? {
  claim (result is none) == (old self).is_full()
  claim if result is none { identical(self, old self) }

  // It goes after all the others, and both its page and its link are of just what was approved.
  claim if result is some(page) {
    page.id == id
      and page.picture == approved.design.picture(title: title)
      and page.code is some(code)
      and link.read(code) == Titled { title, design: approved.design }
      and @hung == old @hung + [Hung { id, code }]
  }

  if @is_full() { return none }
  newest = Hung { id, code: link.write(Titled { title, design: approved.design }) }
  proof link.reads_back(Titled { title, design: approved.design })
  @hung.push(newest)
  newest.page() else panic("a picture that has passed can be read back")
}

pub fn Album.take_down(edit self, id: Str) {
  claim @hung == (old @hung).filter(it => it.id != id)

  @hung.retain(it => it.id != id)
}
