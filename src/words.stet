// Comparing what people type.
import unicode

// Two texts have the same key if they have the same words, whatever their case and spacing.
pub fn key_of(text: Str) -> Text { unicode.name_key(unicode.words(text).join(" ")) }
