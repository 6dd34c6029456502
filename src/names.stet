// The names that people type.
import unicode

const max_chars = 100

// A key can be longer than its name, and a setup's three have to fit in one entry of an index.
const max_key_bytes = 4 * max_chars

pub type Name = Text
  where is_visible(it), "has an invisible character",
    is_name(it), "must be 1 to 100 characters, with no control characters"

// A robot, an object or a pose. These are shown as their keys, which a client may send back.
pub type SetupName = Text
  where is_visible(it), "has an invisible character",
    is_single_spaced(it), "has whitespace other than single plain spaces",
    is_setup_name(it), "must be 1 to 100 characters, with no control characters"

// The same in a trial, whose route refuses an invisible character or a stray space unless a suite
// lists the setup. The first two tests only choose the message for a name that the last would
// refuse anyway.
pub type TrialSetupName = Text
  where is_visible(it) or is_setup_name(it), "has an invisible character",
    is_single_spaced(it) or is_setup_name(it), "has whitespace other than single plain spaces",
    is_setup_name(it), "must be 1 to 100 characters, with no control characters"

// What would make this robot, object or pose look like another, which has a different key.
pub fn hidden_flaw(name: Str) -> Literal? {
  if not is_visible(name) { return "has an invisible character" }
  if not is_single_spaced(name) { return "has whitespace other than single plain spaces" }
  none
}

// A name with an invisible character would look like another, but have a different key.
fn is_visible(text: Str) -> Bool {
  not text.chars.any(char => unicode.is_default_ignorable(char))
}

// Whitespace at either end is no part of the key.
fn is_single_spaced(text: Str) -> Bool {
  inside = unicode.trim(text)
  not inside.contains("  ") and not inside.chars.any(char => char.is_space() and char != ' ')
}

fn is_setup_name(text: Str) -> Bool { is_name(text) or is_key(text) }

fn is_name(text: Str) -> Bool { text.char_count() <= max_chars and can_be_stored(text) }

fn is_key(text: Str) -> Bool {
  text.size <= max_key_bytes and text == key(text) and can_be_stored(text)
}

fn can_be_stored(text: Str) -> Bool {
  key(text).size <= max_key_bytes
    and not unicode.trim(text).is_empty()
    and not text.chars.any(char => char.is_unsafe_to_print())
}

// Two names mean the same thing if their keys are equal, so "Mug " is the same object as "mug".
pub fn key(name: Str) -> Text { unicode.name_key(name) }

expect key("Mug ") == key("mug")
expect key("Zu\u{308}rich") == key("ZÜRICH")
expect is_name("é".repeat(100)) and not is_name("é".repeat(101))
expect not is_name("") and not is_name(" ") and not is_name("two\nlines")
expect is_key("s".repeat(400)) and not is_key("s".repeat(401))
expect not is_key("") and not is_key("Mug") and not is_key("two\nlines")
