// The player's choices, which the browser keeps.
import json { Json }
import storage

data Preferences { shows_dots: Bool = true, has_sound: Bool = true, shows_trace: Bool = false }
Preferences is Json

live saved = storage.slot("preferences", Preferences {})

pub live shows_dots = @saved.value.shows_dots
pub live shows_trace = @saved.value.shows_trace
pub live has_sound = @saved.value.has_sound

pub fn show_dots(is_on: Bool) { @saved.change(it => it.shows_dots = is_on) }

pub fn show_trace(is_on: Bool) { @saved.change(it => it.shows_trace = is_on) }

pub fn toggle_sound() { @saved.change(it => it.has_sound = not it.has_sound) }
