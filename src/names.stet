// The names that people type.
import format
import json { Json }
import unicode

const max_chars = 100

// A key can be longer than its name, and a setup's three have to fit in one entry of an index.
const max_key_bytes = 4 * max_chars

pub type Name = Text
  where is_visible(it), "has an invisible character",
    is_name(it), "must be 1 to 100 characters, with no control characters"

// The rule for a robot, an object or a pose. Returns the first fault that the name has.
fn setup_fault(name: Str) -> Literal? {
  if not is_visible(name) { return "has an invisible character" }
  if not is_single_spaced(name) { return "has whitespace other than single plain spaces" }
  if not fits_setup(name) {
    return "must be 1 to 100 characters, with no control characters"
  }

  none
}

// A robot, an object or a pose with no fault. It's read by hand because a `where` can't take its
// message from a function.
pub type SetupName { pub readonly key: Text }

pub SetupName is Json {
  fn put_to(self, edit out: json.Out, _: format.Levels) { out.put_text(@key) }

  fn get_from<I: format.Reader of json.In>(edit input: I, _: format.Levels) -> SetupName? {
    name = try input.text()
    if setup_fault(name) is some(fault) { return input.read_or_unfit(none, fault) }
    SetupName { key: key(name) }
  }
}

// The same in a trial, where a name that fits is read along with its fault, if it has one.
// `NewTrial.setup` in trials.stet decides whether that's excused.
pub type TrialSetupName { pub readonly key: Text, pub readonly fault: Literal? }

pub TrialSetupName is Json {
  fn put_to(self, edit out: json.Out, _: format.Levels) { out.put_text(@key) }

  fn get_from<I: format.Reader of json.In>(edit input: I, _: format.Levels) -> TrialSetupName? {
    name = try input.text()
    fault = setup_fault(name)
    if fault is some(reason) and not fits_setup(name) { return input.read_or_unfit(none, reason) }
    TrialSetupName { key: key(name), fault }
  }
}

// A name with an invisible character would look like another, but have a different key.
fn is_visible(text: Str) -> Bool {
  not text.chars.any(char => unicode.is_default_ignorable(char))
}

// Whitespace at either end is no part of the key.
fn is_single_spaced(text: Str) -> Bool {
  inside = unicode.trim(text)
  not inside.contains("  ") and not inside.chars.any(char => char.is_space() and char != ' ')
}

// A setup is shown as its keys, which a client may send back.
fn fits_setup(text: Str) -> Bool { is_name(text) or is_key(text) }

fn is_name(text: Str) -> Bool { text.char_count() <= max_chars and can_be_stored(text) }

fn is_key(text: Str) -> Bool {
  text.size <= max_key_bytes and text == key(text) and can_be_stored(text)
}

fn can_be_stored(text: Str) -> Bool {
  key(text).size <= max_key_bytes
    and not unicode.trim(text).is_empty()
    and not text.chars.any(char => char.is_unsafe_to_print())
}

// Two names mean the same thing if their keys are equal, so "Mug " is the same object as "mug".
pub fn key(name: Str) -> Text { unicode.name_key(name) }

expect key("Mug ") == key("mug")
expect key("Zu\u{308}rich") == key("ZÜRICH")
expect is_name("é".repeat(100)) and not is_name("é".repeat(101))
expect not is_name("") and not is_name(" ") and not is_name("two\nlines")
expect is_key("s".repeat(400)) and not is_key("s".repeat(401))
expect not is_key("") and not is_key("Mug") and not is_key("two\nlines")
