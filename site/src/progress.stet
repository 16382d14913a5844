// What's kept in the browser between visits. Pictures go by their titles, so that they can be
// reordered without anyone losing their place.
import json { Json }
import storage
import ./rules/picture { Picture }
import ./rules/pieces { Piece }

data Progress {
  last_open: Text = "",
  solved: List<Text> = [],
  towers: Map<Text, List<Piece>> = Map(),
  is_muted: Bool = false,
}

Progress is Json

live saved = storage.slot("leaning-pink-tower", Progress {})

pub live is_muted = @saved.value.is_muted

pub fn toggle_sound() { @saved.change(it => it.is_muted = not it.is_muted) }

pub fn was_last_open(picture: Picture) -> Bool { @saved.value.last_open == picture.title }
pub fn is_solved(picture: Picture) -> Bool { @saved.value.solved.has(picture.title) }
pub fn tower_for(picture: Picture) -> List<Piece> { @saved.value.towers.get(picture.title) else [] }

pub fn note_open(picture: Picture) { @saved.change(it => it.last_open = copy picture.title) }

pub fn note_tower(picture: Picture, stack: [Piece]) {
  @saved.change(it => it.towers[picture.title] = stack)
}

pub fn note_solved(picture: Picture) {
  @saved.change(it => if not it.solved.has(picture.title) { it.solved.push(picture.title) })
}
