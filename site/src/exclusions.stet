// Whether a line of a recipe names something that a cook has excluded. Hiding a harmless dish costs
// little and offering a harmful one costs a lot, so every doubt is settled by hiding.
import text_search
import unicode
import ./exclusions/foods
import ./exclusions/readings
import ./exclusions/wording { clauses, is_one_word, joints, singulars, spellings, words }

part proofs/exclusions

// People write "no nuts" and "nut allergy" as well as "nuts".
pub const fillers = [
  "no", "any", "all", "free", "allergy", "allergic", "to", "intolerance", "products",
]

// The ingredient plainly has the one word that was excluded, or its singular, or a staple of its
// family.
pub spec fn plainly_meets(ingredient: Str, exclusion: Str) -> Bool {
  opaque

  typed = text_search.fold(exclusion)
  line = text_search.fold(ingredient)
  is_choice = readings.offers_choice(line)
  is_one_food(typed) and any form in singulars(typed) {
    plainly_has(line, form, exceptions_to(form), is_choice) or any staple in foods.staples(form) {
      plainly_has(line, staple, exceptions_to(staple) + foods.family_exceptions(staple), is_choice)
    }
  }
}

spec fn is_one_food(typed: Str) -> Bool { is_one_word(typed) and not fillers.has(typed) }

// The line has the name, and nothing that might excuse it: neither "free" nor the words of one of
// these exceptions. In a choice, only an exception of one word might.
spec fn plainly_has(line: Str, name: Str, exceptions: [Text], is_choice: Bool) -> Bool {
  line.contains(name)
    and (is_choice or not line.contains("free"))
    and every exception in exceptions {
      (is_choice and exception.has(' ')) or any word in words(exception) { not line.contains(word) }
    }
}

// An exclusion is read once, and then tried on many ingredients.
pub type Exclusion {
  pub readonly text: Text,
  named: List<Food>,
  // Each word of its foods' names, in the singular and the plural.
  own_words: Set<Text>,
}
  claim if is_one_food(text_search.fold(@text)) {
    any food in @named { food.covers(text_search.fold(@text)) }
  }
  // So only a word that was excluded is ever put together from two pieces.
  claim every own in @own_words {
    any food in @named {
      any name in food.names { word_forms(name).has(own) }
    }
  }

// One food that an exclusion names, and all that has to be looked for because of it.
data Food { names: List<Text>, terms: List<Term>, groceries: List<Text> }

// Each word of a term has its possible spellings, singular and plural.
data Term { name: Text, words: List<List<Text>> }
  where words.all(word => word.all(spelling => is_unbroken(spelling)))

// So a spelling can't be found across the comma between two things on a line.
fn is_unbroken(word: Str) -> Bool { not word.has(',') and not word.has(' ') }

fn Term.new(name: Str) -> Term {
  claim result.name == name
  claim if is_one_word(name) { result.spells_its_name() }

  Term { name, words: words(name).map(word => spellings(word)) }
}

// Spelling out a family's staples would be most of the work of reading an exclusion.
const staple_terms = Map.of(
  foods.all_staples(),
  staple => (staple, Staple.of(Term(staple)) else panic("a staple finds itself")),
)

// This is checked of each staple as the page is built.
type Staple = Term where it.is_in(it.name)

fn term_for(staple: Str) -> Term {
  claim result.name == staple and result.spells_its_name()

  staple_terms[staple]
}

pub fn Exclusion.new(text: Str) -> Exclusion {
  claim result.text == text

  spec typed = text_search.fold(text)

  // An entry that begins with "and" is read both with and without it.
  named = (clauses(text_search.fold(text)) + typed_clauses(text))
    .map(clause => words(clause).filter(word => not fillers.has(word)).join(" "))
    .filter(name => not name.is_empty())
  prove if is_one_food(typed) { named.has(typed) }
  all = Set.of(named + named.flat_map(name => allergens_in(name) + family_spelled_by(name))).keys()
  prove if is_one_food(typed) { all.has(typed) }
  found = all.map(name => food_called(name))
  own_words = all.flat_map(name => word_forms(name))
  prove every own in own_words {
    any name in all { word_forms(name).has(own) }
  }

  Exclusion { text, named: found, own_words: Set.of(own_words) }
}

fn word_forms(name: Str) -> List<Text> {
  words(name).flat_map(word => spellings(word)).flat_map(form => [copy form, "{form}s", "{form}es"])
}

// An entry can begin with "and", since the field cuts a list at its commas.
pub fn typed_clauses(text: Str) -> List<Text> { clauses(" {text_search.fold(text)}") }

// "Severe peanut allergy" has to catch peanuts, though no recipe will call them severe.
fn allergens_in(name: Str) -> List<Text> {
  if not name.has(' ') { return [] }
  words(name).flat_map(word => singulars(word)).filter(word => {
    foods.allergens.has(word) and not foods.exceptions(word).has(name)
  })
}

// "Shell fish" is shellfish.
fn family_spelled_by(name: Str) -> List<Text> {
  closed = name.replace(" ", "")
  if is_family(closed) { [closed] } else { [] }
}

pub fn is_family(name: Str) -> Bool {
  singulars(name).any(form => not foods.staples(form).is_empty())
}

fn food_called(name: Str) -> Food {
  claim if is_one_word(name) { result.covers(name) }
  claim result.names.has(name)

  names = singulars(name)
  terms = names.map(each => Term(each))
    + names.flat_map(each => foods.staples(each)).map(staple => term_for(staple))
  prove if is_one_word(name) {
    every form in names {
      any term in terms { term.name == form and term.spells_its_name() }
    }
  }

  prove every form in names {
    every staple in foods.staples(form) {
      any term in terms { term.name == staple and term.spells_its_name() }
    }
  }

  Food { names, terms, groceries: names.flat_map(each => foods.groceries(each)) }
}

spec fn Exclusion.has_all_words(self, line: Str, term: Term) -> Bool {
  every word in term.words {
    any spelling in word { @finds(line, spelling) }
  }
}

// One of the exclusion's own words counts as itself when it's in two pieces, and as no more.
spec fn Exclusion.finds(self, line: Str, spelling: Str) -> Bool {
  line.contains(spelling)
    or any own in @own_words { is_in_two_pieces(line, own) and own.contains(spelling) }
}

spec fn is_in_two_pieces(line: Str, word: Str) -> Bool {
  pieces = words(line)
  any at in 1..pieces.size { word == pieces[at - 1] + pieces[at] }
}

pub fn Exclusion.rules_out(self, ingredient: Str) -> Bool {
  // Whatever else it finds, an ingredient that's written as it was excluded is ruled out.
  // So is "150 g bacon", for a cook who excludes bacon or pork.
  claim if ingredient == @text { result }
  claim if plainly_meets(ingredient, @text) { result }

  // Groceries aside, nothing is hidden unless it has the exclusion's text, or all the words of a
  // term.
  spec folded = text_search.fold(ingredient)
  claim if result and not ingredient.contains(@text) {
    any food in @named {
      not food.groceries.is_empty() or any term in food.terms { @has_all_words(folded, term) }
    }
  }

  if ingredient == @text { return true }
  if @named.is_empty() { return ingredient.contains(@text) }

  line = text_search.fold(ingredient)
  is_choice = readings.offers_choice(line)
  prove if plainly_meets(ingredient, @text) {
    any food in @named {
      any term in food.terms {
        term.spells_its_name() and plainly_has(line, term.name, food.exceptions_to(term), is_choice)
      }
    }
  }

  if @is_in(line, is_choice) { return true }

  mended = @words_broken_in(line)
  prove every food in @named {
    every term in food.terms {
      if term.is_spelled_in("{line}, {mended.join(", ")}") { @has_all_words(line, term) }
    }
  } by {
    mending_adds_only_its_words(self, line, mended, term)
  }

  if not mended.is_empty() and @is_in("{line}, {mended.join(", ")}", is_choice) { return true }

  wary = readings.wary(ingredient)
  wary != line and @named.any(food => food.is_in_reading(line, wary, is_choice))
}

// Words can't say which kinds in a choice an excuse is about, so there nothing excuses a food but a
// one-word exception.
fn Exclusion.is_in(self, line: Str, is_choice: Bool) -> Bool {
  claim every food in @named {
    every term in food.terms {
      if term.spells_its_name()
          and plainly_has(line, term.name, food.exceptions_to(term), is_choice) {
        result
      }
    }
  }

  claim if result {
    any food in @named {
      not food.groceries.is_empty() or any term in food.terms { term.is_spelled_in(line) }
    }
  }

  @named.any(food => food.has_term_in(line, is_choice) or food.has_grocery_in(line, is_choice))
}

// The words that a line writes in two pieces, as "chick peas" does chickpeas.
fn Exclusion.words_broken_in(self, line: Str) -> List<Text> {
  claim every word in result { @own_words.has(word) and is_in_two_pieces(line, word) }

  pieces = words(line)
  var found = List<Text>()
  for at in 1..pieces.size {
    word = pieces[at - 1] + pieces[at]
    if @own_words.has(word) { found.push(word) }
  }

  found
}

fn Food.is_in_reading(self, line: Str, reading: Str, is_choice: Bool) -> Bool {
  @terms.any(term => term.is_in(line) and not is_excused(reading, self, term, is_choice))
    or @has_grocery_in(reading, is_choice)
}

// Few terms get past the first test, which is much the cheaper.
fn Food.has_term_in(self, line: Str, is_choice: Bool) -> Bool {
  @terms.any(term => term.is_in(line) and not is_excused(line, self, term, is_choice))
}

// The line is rewritten only if it has something that could excuse the term. So no slip in the
// rewriting can let a plain line through.
fn is_excused(line: Str, food: Food, term: Term, is_choice: Bool) -> Bool {
  claim if plainly_has(line, term.name, food.exceptions_to(term), is_choice) { not result }

  exceptions = food.exceptions_to(term).filter(name => not (is_choice and name.has(' ')))
  has_excuse = (not is_choice and line.contains("free"))
    or exceptions.any(exception => words(exception).all(word => line.contains(word)))
  has_excuse and not term.is_left_in(without_excused(line, food, exceptions, is_choice))
}

// Rice flour gets past gluten, and not past flour.
fn Food.exceptions_to(self, term: Term) -> List<Text> {
  if @names.has(term.name) { return exceptions_to(term.name) }
  exceptions_to(term.name) + foods.family_exceptions(term.name)
}

fn exceptions_to(name: Str) -> List<Text> {
  singulars(name).flat_map(form => foods.exceptions(form))
}

fn Food.has_grocery_in(self, line: Str, is_choice: Bool) -> Bool {
  not @groceries.is_empty()
    and foods.groceries_near(unicode.split_where(line, c => c is not 'a'..='z')).any(grocery => {
      @groceries.has(grocery) and has_grocery(phrases(line, self, is_choice), grocery, is_choice)
    })
}

// The other foods that an exclusion covers, for showing to the cook who typed it.
pub fn Exclusion.also_covers(self) -> List<Text> {
  var others = Set<Text>()
  for food in @named {
    for term in food.terms {
      if not food.names.has(term.name) { _ = others.add(term.name) }
    }

    for grocery in food.groceries { _ = others.add(grocery) }
  }

  others.keys()
}

// Every word has to be there, in any order, and even inside a longer word.
fn Term.is_in(self, line: Str) -> Bool {
  claim if @spells_its_name() and line.contains(@name) { result }
  claim if result {
    every word in @words {
      any spelling in word { line.contains(spelling) }
    }
  }

  @words.all(word => word.any(spelling => line.contains(spelling)))
}

// A line loses its joining words when it's cut into clauses, so the "and" of "half-and-half" can't
// be asked of what's left.
fn Term.is_left_in(self, rest: Str) -> Bool {
  @words.all(word => word.any(spelling => rest.contains(spelling) or joints.has(" {spelling} ")))
}

// Drops the parts of a line that only seem to have the food, as "coconut milk" and "dairy-free
// spread" do with dairy.
fn without_excused(line: Str, food: Food, exceptions: [Text], is_choice: Bool) -> Text {
  // The semicolon keeps "rice, flour" from being read as rice flour.
  var rest = clauses(line)
    .map(clause => without_free_foods(clause, food, is_choice))
    .map(clause => "{spaced(clause)};")
    .join("")

  // An exception has to begin a word, or goat milk would pass for oat milk. One of several words
  // has to end one too, or almond buttercream would pass for almond butter.
  for exception in exceptions {
    if exception.has(' ') {
      for form in as_whole_words(exception) { rest = rest.replace(spaced(form), " ;") }
    } else {
      rest = rest.replace(" {exception}", " ;")
    }
  }

  rest
}

// Each word has its own space on either side, so taking some out leaves the next ones whole.
fn spaced(text: Str) -> Text { words(text).map(word => " {word} ").join("") }

// A line with a space on each side of every word, and a semicolon between words that don't belong
// together. It leaves out what's said to be free of the food.
fn phrases(line: Str, food: Food, is_choice: Bool) -> Text {
  var joined: Text = line.words().list().join(" ")
  for (loose, compound) in foods.compounds { joined = joined.replace(loose, compound) }

  rest = clauses(joined).map(clause => without_free_foods(clause, food, is_choice)).join(";")
  unicode
    .split_where(rest.replace(" - ", ";"), c => not (c is 'a'..='z' | '-' or c.is_space()))
    .map(phrase => " {words(phrase).join(" ")} ")
    .join(";")
}

fn has_grocery(phrased: Str, grocery: Str, is_choice: Bool) -> Bool {
  var rest: Text = phrased
  if not is_choice {
    for exception in foods.family_exceptions(grocery) {
      for form in as_whole_words(exception) { rest = rest.replace(form, " ; ") }
    }
  }

  as_whole_words(grocery).any(form => rest.contains(form))
}

fn as_whole_words(name: Str) -> List<Text> { [" {name} ", " {name}s ", " {name}es "] }

// "Gluten-free" vouches for the two words after it, and no more, unless it's denied.
fn without_free_foods(clause: Str, food: Food, is_choice: Bool) -> Text {
  if is_choice { return clause }
  parts = with_free_hyphenated(clause.words().list())
  at = parts.find_where(part => food.names.any(name => part == "{name}-free")) else return clause
  if parts[..at].has("not") or parts[..at].last() == "non" { return clause }
  "{parts[..at].join(" ")} {parts[min(at + 3, parts.size)..].join(" ")}"
}

// With one of these after it, "free" doesn't deny the word before: "eggs free range" has eggs in
// it, and "fish free of bones" has fish.
const other_senses_of_free = ["range", "ranged", "ranging", "roaming", "run", "of", "from"]

// Turns "gluten free" into "gluten-free".
fn with_free_hyphenated(parts: [Str]) -> List<Text> {
  var joined = List<Text>()
  for at, part in parts {
    if part == "free" and not has_other_sense(parts[at + 1..]) and joined.pop() is some(food) {
      joined.push("{food}-free")
    } else {
      joined.push(part)
    }
  }

  joined
}

fn has_other_sense(after_free: [Str]) -> Bool {
  next = after_free.first_where(part => not words(part).is_empty()) else return false
  other_senses_of_free.has(words(next)[0])
}
