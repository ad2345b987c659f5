// How English is cut into clauses and words, and the forms that a word can take. Entries and
// ingredients are both read this way.
import unicode

// It has only the letters a to z.
pub spec fn is_one_word(text: Str) -> Bool {
  text.size > 0 and every letter in text.bytes { 'a' <= letter <= 'z' }
}

pub const joints: List<Text> = [" and ", " or ", " with ", " plus ", ";", "(", ")", "/", "+", "&"]

// Splits "flour (or rice flour)" into its separate foods.
pub fn clauses(text: Str) -> List<Text> {
  claim if is_one_word(text) { result.size == 1 and result[0] == text }

  var plain: Text = text
  for joint in joints { plain = plain.replace(joint, ",") }

  plain.split(',').list().map(clause => Text(clause))
}

pub fn words(text: Str) -> List<Text> {
  claim if is_one_word(text) { result.size == 1 and result[0] == text }

  unicode
    .split_where(text, c => not unicode.is_word_char(c))
    .filter(word => not word.is_empty())
    .map(word => Text(word))
}

// Other plurals have the singular inside them, so they're found anyway.
pub fn spellings(word: Str) -> List<Text> {
  claim result.has(word)

  var forms = singulars(word)
  if word.strip_suffix("y") is some(root) { forms.push("{root}ies") }
  if word.strip_suffix("f") is some(root) { forms.push("{root}ves") }
  if word == "and" { forms.push("&") }
  forms
}

// The word, and whatever it might be the plural of. A wrong guess such as "cooky" does no harm.
pub fn singulars(word: Str) -> List<Text> {
  claim result.has(word)
  claim if is_one_word(word) {
    every form in result { is_one_word(form) }
  }

  claim if word.size > 3 and not word.ends_with("ss") and word.strip_suffix("s") is some(root) {
    result.has(root)
  }

  var forms: List<Text> = [word]
  if word.size <= 3 or word.ends_with("ss") { return forms }
  if word.strip_suffix("s") is some(root) { forms.push(root) }
  if word.strip_suffix("ies") is some(root) { forms.extend(["{root}y", "{root}i"]) }
  if word.strip_suffix("ves") is some(root) { forms.push("{root}f") }
  if ["oes", "ches", "shes", "sses", "uses", "xes"].any(ending => word.ends_with(ending)) {
    forms.push(word[..word.size - 2])
  }

  forms
}
