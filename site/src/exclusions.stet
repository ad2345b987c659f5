// Reads what a cook typed, and works out the foods to look for. `matching` then looks for them.
import text_search
import unicode
import ./exclusions/excuses { Excuses, as_whole_words }
import ./exclusions/foods
import ./exclusions/readings { Reading }
import ./exclusions/wording { clauses, is_one_word, joints, singulars, spellings, words }

part exclusions/matching
part proofs/exclusions

// People write "no nuts" and "nut allergy" as well as "nuts".
pub const fillers = [
  "no", "any", "all", "free", "allergy", "allergic", "to", "intolerance", "products",
]

spec fn is_one_food(typed: Str) -> Bool { is_one_word(typed) and not fillers.has(typed) }

// An exclusion is read once, and then tried on many ingredients.
pub type Exclusion {
  pub readonly text: Text,
  named: List<Food>,
  // Each word of its foods' names, in the singular and the plural.
  own_words: Set<Text>,
}
  claim if is_one_food(text_search.fold(@text)) {
    any food in @named { food.covers(text_search.fold(@text)) }
  }
  // So only a word that was excluded is ever put together from two pieces.
  claim every own in @own_words {
    any food in @named {
      any name in food.names { word_forms(name).has(own) }
    }
  }

// One food that an exclusion names, and all that has to be looked for because of it.
data Food { names: List<Text>, terms: List<Term>, groceries: List<Text> }

// A term is a name that was typed, or a staple of its family. Each of its words has its possible
// spellings, singular and plural.
data Term { name: Text, words: List<List<Text>> }
  where words.all(word => word.all(spelling => is_unbroken(spelling)))

// So a spelling can't be found across the comma between two things on a line.
fn is_unbroken(word: Str) -> Bool { not word.has(',') and not word.has(' ') }

fn Term.new(name: Str) -> Term {
  claim result.name == name
  claim if is_one_word(name) { result.spells_its_name() }

  Term { name, words: words(name).map(word => spellings(word)) }
}

// Spelling out a family's staples would be most of the work of reading an exclusion.
const staple_terms = Map.of(
  foods.all_staples(),
  staple => (staple, Staple.of(Term(staple)) else panic("a staple finds itself")),
)

// This is checked of each staple as the page is built.
type Staple = Term where it.is_in(it.name)

fn term_for(staple: Str) -> Term {
  claim result.name == staple and result.spells_its_name()

  staple_terms[staple]
}

pub fn Exclusion.new(text: Str) -> Exclusion {
  claim result.text == text

  spec typed = text_search.fold(text)

  // An entry that begins with "and" is read both with and without it.
  named = (clauses(text_search.fold(text)) + typed_clauses(text))
    .map(clause => words(clause).filter(word => not fillers.has(word)).join(" "))
    .filter(name => not name.is_empty())
  prove if is_one_food(typed) { named.has(typed) }
  all = Set.of(named + named.flat_map(name => allergens_in(name) + family_spelled_by(name))).keys()
  prove if is_one_food(typed) { all.has(typed) }
  found = all.map(name => food_called(name))
  own_words = all.flat_map(name => word_forms(name))
  prove every own in own_words {
    any name in all { word_forms(name).has(own) }
  }

  Exclusion { text, named: found, own_words: Set.of(own_words) }
}

fn word_forms(name: Str) -> List<Text> {
  words(name).flat_map(word => spellings(word)).flat_map(form => [copy form, "{form}s", "{form}es"])
}

// An entry can begin with "and", since the field cuts a list at its commas.
pub fn typed_clauses(text: Str) -> List<Text> { clauses(" {text_search.fold(text)}") }

// "Severe peanut allergy" has to catch peanuts, though no recipe will call them severe.
fn allergens_in(name: Str) -> List<Text> {
  if not name.has(' ') { return [] }
  words(name).flat_map(word => singulars(word)).filter(word => {
    foods.allergens.has(word) and not foods.exceptions(word).has(name)
  })
}

// "Shell fish" is shellfish.
fn family_spelled_by(name: Str) -> List<Text> {
  closed = name.replace(" ", "")
  if is_family(closed) { [closed] } else { [] }
}

pub fn is_family(name: Str) -> Bool {
  singulars(name).any(form => not foods.staples(form).is_empty())
}

fn food_called(name: Str) -> Food {
  claim if is_one_word(name) { result.covers(name) }
  claim result.names.has(name)

  names = singulars(name)
  terms = names.map(each => Term(each))
    + names.flat_map(each => foods.staples(each)).map(staple => term_for(staple))
  prove if is_one_word(name) {
    every form in names {
      any term in terms { term.name == form and term.spells_its_name() }
    }
  }

  prove every form in names {
    every staple in foods.staples(form) {
      any term in terms { term.name == staple and term.spells_its_name() }
    }
  }

  Food { names, terms, groceries: names.flat_map(each => foods.groceries(each)) }
}

// The other foods that an exclusion covers, for showing to the cook who typed it.
pub fn Exclusion.also_covers(self) -> List<Text> {
  var others = Set<Text>()
  for food in @named {
    for term in food.terms {
      if not food.names.has(term.name) { _ = others.add(term.name) }
    }

    for grocery in food.groceries { _ = others.add(grocery) }
  }

  others.keys()
}
