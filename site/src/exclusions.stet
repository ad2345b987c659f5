// Whether a line of a recipe names something that a cook has excluded. Hiding a harmless dish costs
// little and offering a harmful one costs a lot, so every doubt is settled by hiding.
import text_search
import unicode
import ./foods

// People write "no nuts" and "nut allergy" as well as "nuts".
const fillers = ["no", "any", "all", "free", "allergy", "allergic", "to", "intolerance", "products"]

pub fn rules_out(exclusion: Str, ingredient: Str) -> Bool {
  // Whatever else it finds, an ingredient that's written as it was excluded is ruled out.
  claim if ingredient == exclusion { result }

  if ingredient == exclusion { return true }
  excluded = foods_named(exclusion)
  if excluded.is_empty() { return ingredient.contains(exclusion) }
  excluded.any(food => has_food(ingredient, food))
}

// The other foods that an exclusion covers, for showing to the cook who typed it.
pub fn also_covers(exclusion: Str) -> List<Text> {
  named = foods_named(exclusion).flat_map(food => singulars(food))
  var others = List<Text>()
  for relative in named.flat_map(food => foods.relatives(food)) {
    if not named.has(relative) and not others.has(relative) { others.push(relative) }
  }

  others
}

fn foods_named(exclusion: Str) -> List<Text> {
  clauses(exclusion)
    .map(clause => words(clause).filter(word => not fillers.has(word)).join(" "))
    .filter(food => not food.is_empty())
}

fn has_food(ingredient: Str, food: Str) -> Bool {
  names = singulars(food)
  parts = clauses(ingredient)
    .filter(clause => not names.any(name => says_free_of(clause, name)))
    .map(clause => words(clause).join(" "))

  // The semicolon keeps "rice, flour" from being read as rice flour.
  line = parts.join("; ")
  (names + names.flat_map(name => foods.relatives(name))).any(name => mentions(line, name))
}

// It takes the hyphen to count, since "eggs free range" has eggs in it.
fn says_free_of(clause: Str, food: Str) -> Bool { " {clause} ".contains(" {food}-free ") }

// Every word of the food has to be there, in any order, and even inside a longer word.
fn mentions(line: Str, food: Str) -> Bool {
  // A lookalike has to begin a word, or goat milk would pass for oat milk.
  var rest = " {line}"
  for lookalike in foods.lookalikes(food) { rest = rest.replace(" {lookalike}", " ;") }

  found = words(rest).flat_map(word => singulars(word))
  words(food).all(word => found.any(other => other.contains(word)))
}

// The word, and whatever it might be the plural of. A wrong guess such as "cooky" does no harm.
fn singulars(word: Str) -> List<Text> {
  var forms: List<Text> = [word]
  if word.size <= 3 or word.ends_with("ss") { return forms }
  if word.strip_suffix("s") is some(stem) { forms.push(stem) }
  if word.strip_suffix("ies") is some(stem) { forms.extend(["{stem}y", "{stem}i"]) }
  if word.strip_suffix("ves") is some(stem) { forms.push("{stem}f") }
  if ["oes", "ches", "shes", "sses", "xes"].any(ending => word.ends_with(ending)) {
    forms.push(word[..word.size - 2])
  }

  forms
}

// Splits "Flour (or rice flour)" into its separate foods, without capitals or accents.
fn clauses(text: Str) -> List<Text> {
  var plain = text_search.fold(text)
  for joint in [" and ", " or ", " with ", " plus ", ";", "(", ")", "/", "+", "&"] {
    plain = plain.replace(joint, ",")
  }

  plain.split(',').list().map(clause => Text(clause))
}

fn words(text: Str) -> List<Text> {
  unicode
    .split_where(text, c => not unicode.is_word_char(c))
    .filter(word => not word.is_empty())
    .map(word => Text(word))
}
