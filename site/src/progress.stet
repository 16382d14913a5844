// What's kept in the browser between visits. Pictures go by the ids of their pages.
import json { Json }
import storage
import ./rules/pieces { Piece }

data Progress {
  // Only older versions of the page wrote this.
  last_open: Text = "",
  solved: List<Text> = [],
  towers: Map<Text, List<Piece>> = Map(),
  is_muted: Bool = false,
}

Progress is Json

fn Progress.forget(edit self, id: Str) {
  claim not @solved.has(id) and not @towers.has(id)

  // No other picture's tower or mark changes.
  claim every other: Text {
    other == id
      or (@solved.has(other) == (old @solved).has(other)
        and @towers.get(other) == (old @towers).get(other))
  }

  @solved.retain(other => other != id)
  @towers.retain((other, _) => other != id)
}

live saved = storage.slot("leaning-pink-tower", Progress {})

// Of two tabs that save one slot at the same moment, one can lose its change. This has a slot of
// its own, so that opening a picture never writes over anyone's tower.
live open_page = storage.slot<Text>("leaning-pink-tower-page", "")

pub live is_muted = @saved.value.is_muted

pub fn toggle_sound() { @saved.change(it => it.is_muted = not it.is_muted) }

pub fn last_open() -> Text {
  if @open_page.value.is_empty() { @saved.value.last_open } else { @open_page.value }
}

pub fn is_solved(id: Str) -> Bool { @saved.value.solved.has(id) }
pub fn tower_for(id: Str) -> List<Piece> { @saved.value.towers.get(id) else [] }

pub fn note_open(id: Str) { @open_page.set(id) }
pub fn note_tower(id: Str, stack: [Piece]) { @saved.change(it => it.towers[id] = stack) }

pub fn note_solved(id: Str) {
  @saved.change(it => if not it.solved.has(id) { it.solved.push(id) })
}

pub fn forget(id: Str) { @saved.change(it => it.forget(id)) }
