// What else a line of a recipe could mean. A food that seems to be excused, as the flour is in
// "rice flour", has to be excused in these readings too.
import text_search
import unicode

// The readings, folded and with commas between them.
pub fn wary(ingredient: Str) -> Text {
  ([parted(ingredient)] + choices(text_search.fold(ingredient))).join(", ")
}

// Any mark that isn't found inside a name may part two foods, as in "rice. Flour".
fn parted(ingredient: Str) -> Text {
  // Folding would turn the long dash into a hyphen.
  var line = text_search.fold(ingredient.replace("—", ","))
  for dash in [" -", "- ", "--"] { line = line.replace(dash, ",") }

  unicode.split_where(line, c => not is_in_names(c)).join(",")
}

pub fn is_in_names(c: Char) -> Bool {
  c is ' ' | '-' | '\'' | '"' | '%' | '&' or unicode.is_word_char(c)
}

// "Whole or oat milk" offers whole milk. There's no telling where the shared words begin, so each
// earlier kind is tried with each ending that it doesn't have already.
fn choices(line: Str) -> List<Text> {
  var kinds = List<Text>(), found = List<Text>()
  for alternative in alternatives(line.replace(" free ", "-free ")) {
    named = alternative.cut(',').0.words().list()
    for kind in kinds {
      for from, word in named {
        if from > 0 and not kind.words().list().has(word) {
          found.push("{kind} {named[from..].join(" ")}")
        }
      }
    }

    for kind in alternative.split(',') {
      if not kind.is_blank() { kinds.push(kind) }
    }
  }

  found
}

// Before a number, as in "1/2" or "2 or 3", the choice is only of amounts.
fn alternatives(line: Str) -> List<Text> {
  var found = List<Text>()
  for piece in line.replace("and/or", "or").replace("/", " or ").split_text(" or ") {
    is_amount = piece.trim().bytes.first() is some(start) and start.is_digit()
    if is_amount and found.pop() is some(earlier) {
      found.push("{earlier} {piece}")
    } else {
      found.push(piece)
    }
  }

  found
}
