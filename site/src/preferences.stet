// The player's choices, which the browser keeps.
import json { Json }
import storage

data Preferences { shows_dots: Bool = true }
Preferences is Json

live saved = storage.slot("preferences", Preferences {})

pub live shows_dots = @saved.value.shows_dots

pub fn show_dots(is_on: Bool) { @saved.change(it => it.shows_dots = is_on) }
