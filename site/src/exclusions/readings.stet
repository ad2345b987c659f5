// What else a line of a recipe could mean. A food that seems to be excused, as the flour is in
// "rice flour", has to be excused in these readings too.
import text_search
import unicode

// One way of reading an ingredient, folded.
pub data Reading {
  // A term's words are looked for here, in any order.
  line: Str,
  // This says which words are side by side, as those of a grocery or an excuse have to be.
  phrasing: Str,
  // The ingredient offers a choice, as it was written.
  is_choice: Bool,
}

// "Or" offers a choice unless it's between two numbers, and so does a slash that no number follows.
// The line has been folded.
pub fn offers_choice(line: Str) -> Bool {
  for (at, c) in unicode.char_indices(line) {
    if c == '/' and not starts_with_number(line[at + 1..]) { return true }
    if c == 'o' and line[at..].strip_prefix("or") is some(after) {
      before = line[..at]
      is_word = unicode.split_suffix_where(before, unicode.is_letter).1.is_empty()
        and unicode.split_prefix_where(after, unicode.is_letter).0.is_empty()
      if is_word and not (ends_with_number(before) and starts_with_number(after)) { return true }
    }
  }

  false
}

fn starts_with_number(text: Str) -> Bool {
  not unicode.split_prefix_where(unicode.trim(text), is_numeral).0.is_empty()
}

// "A2" is a kind of milk, and no number.
fn ends_with_number(text: Str) -> Bool {
  (rest, number) = unicode.split_suffix_where(unicode.trim(text), is_numeral)
  not number.is_empty() and unicode.split_suffix_where(rest, unicode.is_letter).1.is_empty()
}

// A digit, or a fraction such as ½.
fn is_numeral(c: Char) -> Bool { unicode.category(c) is :decimal_number | :other_number }

// The other phrasings that the ingredient could have, folded and with commas between them.
pub fn wary(ingredient: Str) -> Text {
  ([parted(ingredient)] + choices(text_search.fold(ingredient))).join(", ")
}

// Any mark that isn't found inside a name may part two foods, as in "rice. Flour".
fn parted(ingredient: Str) -> Text {
  // Folding would turn the long dash into a hyphen.
  var line = text_search.fold(ingredient.replace("—", ","))
  for dash in [" -", "- ", "--"] { line = line.replace(dash, ",") }

  unicode.split_where(line, c => not is_in_names(c)).join(",")
}

pub fn is_in_names(c: Char) -> Bool {
  c is ' ' | '-' | '\'' | '"' | '%' | '&' or unicode.is_word_char(c)
}

// "Ranch or Italian dressing" offers ranch dressing. There's no telling where the shared words
// begin, so each earlier kind is tried with each ending that it doesn't have already.
fn choices(line: Str) -> List<Text> {
  var kinds = List<Text>(), found = List<Text>()
  for alternative in alternatives(line.replace(" free ", "-free ")) {
    named = alternative.cut(',').0.words().list()
    for kind in kinds {
      for from, word in named {
        if from > 0 and not kind.words().list().has(word) {
          found.push("{kind} {named[from..].join(" ")}")
        }
      }
    }

    for kind in alternative.split(',') {
      if not kind.is_blank() { kinds.push(kind) }
    }
  }

  found
}

// An amount can't be the start of a shared name, so a piece that begins with one stays with the
// piece before. Only a digit starts one here, though `offers_choice` takes ½ for a number too.
// That's meant: this way dairy hides "1 cup/½ pint oat milk", and what's hidden must never get
// through.
fn alternatives(line: Str) -> List<Text> {
  var found = List<Text>()
  for piece in line.replace("and/or", "or").replace("/", " or ").split_text(" or ") {
    is_amount = piece.trim().bytes.first() is some(start) and start.is_digit()
    if is_amount and found.pop() is some(earlier) {
      found.push("{earlier} {piece}")
    } else {
      found.push(piece)
    }
  }

  found
}
