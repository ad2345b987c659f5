// What lets a line name a food and still get past: being called free of it, as in "dairy-free
// spread", or being an exception, as coconut milk is.
import unicode
import ./foods
import ./readings { Reading }
import ./wording { clauses, words }

// The excuses that count on one line. `free_of` has the names that "-free" may follow.
pub type Excuses { free_of: [Text], exceptions: List<Text> }

// This alone decides what a choice takes away. Words can't say which of its kinds an excuse is
// about, so there nothing excuses a food but an exception of one word.
pub fn Excuses.new(reading: Reading, names: [Text], take exceptions: List<Text>) -> Excuses {
  if reading.is_choice {
    Excuses { free_of: [], exceptions: exceptions.filter(exception => not exception.has(' ')) }
  } else {
    Excuses { free_of: names, exceptions }
  }
}

pub fn Excuses.may_be_in(self, line: Str) -> Bool {
  (not @free_of.is_empty() and line.contains("free"))
    or @exceptions.any(exception => words(exception).all(word => line.contains(word)))
}

// A line is cleared of what's excused in two ways, since two kinds of name are looked for in the
// rest.
// - A term can be whatever a cook typed, and is found inside words and in any order. So
//   `words_left` keeps every word, with its digits and in any alphabet, and ignores most marks.
// - A grocery is whole English words, side by side. So `phrases_left` ends a phrase at any digit or
//   mark, and keeps a name such as "half and half" from being cut at its "and".
pub fn Excuses.words_left(self, line: Str) -> Text {
  // The semicolon keeps "rice, flour" from being read as rice flour.
  var rest = clauses(line).map(clause => "{spaced(@without_free_foods(clause))};").join("")

  // An exception has to begin a word, or goat milk would pass for oat milk. One of several words
  // has to end one too, or almond buttercream would pass for almond butter.
  for exception in @exceptions {
    if exception.has(' ') {
      for form in as_whole_words(exception) { rest = rest.replace(spaced(form), " ;") }
    } else {
      rest = rest.replace(" {exception}", " ;")
    }
  }

  rest
}

// Each word has its own space on either side, so taking some out leaves the next ones whole.
fn spaced(text: Str) -> Text { words(text).map(word => " {word} ").join("") }

// There's a space on each side of every word, and a semicolon between words that don't belong
// together.
pub fn Excuses.phrases_left(self, line: Str) -> Text {
  var joined: Text = line.words().list().join(" ")
  for (loose, compound) in foods.compounds { joined = joined.replace(loose, compound) }

  kept = clauses(joined).map(clause => @without_free_foods(clause)).join(";")
  var rest = unicode
    .split_where(kept.replace(" - ", ";"), c => not (c is 'a'..='z' | '-' or c.is_space()))
    .map(phrase => " {words(phrase).join(" ")} ")
    .join(";")

  for exception in @exceptions {
    for form in as_whole_words(exception) { rest = rest.replace(form, " ; ") }
  }

  rest
}

pub fn as_whole_words(name: Str) -> List<Text> { [" {name} ", " {name}s ", " {name}es "] }

// "Gluten-free" vouches for the two words after it, and no more, unless it's denied.
fn Excuses.without_free_foods(self, clause: Str) -> Text {
  if @free_of.is_empty() or not clause.contains("free") { return clause }
  parts = with_free_hyphenated(clause.words().list())
  at = parts.find_where(part => @free_of.any(name => part == "{name}-free")) else return clause
  if parts[..at].has("not") or parts[..at].last() == "non" { return clause }
  "{parts[..at].join(" ")} {parts[min(at + 3, parts.size)..].join(" ")}"
}

// With one of these after it, "free" doesn't deny the word before: "eggs free range" has eggs in
// it, and "fish free of bones" has fish.
const other_senses_of_free = ["range", "ranged", "ranging", "roaming", "run", "of", "from"]

// Turns "gluten free" into "gluten-free".
fn with_free_hyphenated(parts: [Str]) -> List<Text> {
  var joined = List<Text>()
  for at, part in parts {
    if part == "free" and not has_other_sense(parts[at + 1..]) and joined.pop() is some(food) {
      joined.push("{food}-free")
    } else {
      joined.push(part)
    }
  }

  joined
}

fn has_other_sense(after_free: [Str]) -> Bool {
  next = after_free.first_where(part => not words(part).is_empty()) else return false
  other_senses_of_free.has(words(next)[0])
}
