// Helpers that write a save as today's page would, for tests to share.
import json
import test_tabs { BrowserTab }

// Each tower comes with the id of its page. An open page takes this for another tab's save.
pub fn store_progress(tab: BrowserTab, towers: [(Text, List<Piece>)], solved: [Text] = []) {
  written = Progress { solved, towers: Map.of(towers, ((id, stack)) => (id, stack)) }
  tab.store(:local, "leaning-pink-tower", json.encode(written))
}

pub fn store_open_page(tab: BrowserTab, id: Text) {
  tab.store(:local, "leaning-pink-tower-page", json.encode(id))
}
