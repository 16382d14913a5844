// The homemade pictures that this browser keeps. Their towers and marks are in progress.stet.
import storage
import ./rules/wall { Wall }

// This is apart from the towers, so that hanging a picture never writes over one.
live saved = storage.slot("leaning-pink-tower-wall", Wall())

pub live pages = @saved.value.pages()
