// A short way to write a sheet in a test.
import ./comparison { Sheet }

// Reads "SF S | - F" as two families of two setups. S is a success, F is a failure, and - is a
// setup with no attempts.
pub fn sheet(text: Str) -> Sheet {
  text.split('|').map(family => family.words()
    .map(word => { word.trim_prefix("-").bytes.map(letter => letter == 'S') }))
}
