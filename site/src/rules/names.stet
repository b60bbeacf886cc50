// How the names of suppliers, parts and measurements are matched.
import unicode

pub fn tidied(name: Str) -> Text { unicode.words(name).join(" ") }

// Two names are the same if they differ only in case, or in the spacing between their words.
pub fn name_key(name: Str) -> Text { unicode.name_key(tidied(name)) }
