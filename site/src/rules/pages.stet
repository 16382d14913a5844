// What a player turns to. Ours come first, and then those of the album.
import ./our_pictures { pictures_and_blank }
import ./picture { Picture }

// A picture, with the id that its tower and its solved mark are saved under. `code` is the text of
// its link, which only a homemade one has.
pub data Page { key id: Text, picture: Picture, code: Text? = none }

pub fn Page.is_homemade(self) -> Bool { @code is not none }

// Ours go by their titles, so that they can be reordered without anyone losing their place.
pub const our_pages: List<Page> =
  pictures_and_blank.map(picture => Page { id: picture.title, picture })
