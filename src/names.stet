// How names are compared. People tell things apart by their names, so no two may read the same.
import calls
import unicode

// Two names have the same key if they differ only in capitals, spacing or characters that aren't
// drawn. Letters that only look alike, such as a Latin and a Cyrillic a, still differ.
pub fn key_of(name: Str) -> Text {
  var drawn = ""
  for letter in name.chars {
    if not unicode.is_default_ignorable(letter) { drawn.push_char(letter) }
  }

  unicode.name_key(unicode.words(drawn).join(" "))
}

// `kind` is what the names are of, such as "camp".
pub fn check_is_free(name: Str, taken: [Text], kind: Str) {
  claim if succeeds {
    every other in taken { key_of(other) != key_of(name) }
  }

  wanted = key_of(name)
  if wanted.is_empty() { fail calls.invalid("Enter a name.", field: "name") }
  if taken.any(other => key_of(other) == wanted) {
    fail calls.invalid("There's already a {kind} with that name.", field: "name")
  }
}

// Returns `name`, or if that's taken, the first of "name 2", "name 3" and so on that isn't.
pub fn first_free(name: Str, taken: [Text]) -> Text {
  keys = Set.of(taken.map(other => key_of(other)))
  var free = Text(name), number = 1
  while keys.has(key_of(free)) {
    number += 1
    free = "{name} {number}"
  }

  free
}

expect first_free("Admin", ["Ana"]) == "Admin"
expect first_free("Admin", ["ADMIN  2", "admin"]) == "Admin 3"
