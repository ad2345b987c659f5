// Whether a line of a recipe names something that a cook has excluded. Hiding a harmless dish costs
// little and offering a harmful one costs a lot, so every doubt is settled by hiding.
part of exclusions

// The line is read as written, mended and warily, and is ruled out if any of those has a food.
pub fn Exclusion.rules_out(self, ingredient: Str) -> Bool {
  // Whatever else it finds, an ingredient that's written as it was excluded is ruled out.
  // So is "150 g bacon", for a cook who excludes bacon or pork.
  claim if ingredient == @text { result }
  claim if plainly_meets(ingredient, @text) { result }

  // Groceries aside, nothing is hidden unless it has the exclusion's text, or all the words of a
  // term.
  spec folded = text_search.fold(ingredient)
  claim if result and not ingredient.contains(@text) {
    any food in @named {
      not food.groceries.is_empty() or any term in food.terms { @has_all_words(folded, term) }
    }
  }

  if ingredient == @text { return true }
  if @named.is_empty() { return ingredient.contains(@text) }

  line = text_search.fold(ingredient)
  as_written = Reading { line, phrasing: line, is_choice: readings.offers_choice(line) }
  prove if plainly_meets(ingredient, @text) {
    any food in @named {
      any term in food.terms { food.is_plainly_in(as_written, term) }
    }
  }

  if @is_in(as_written) or @is_in_once_mended(as_written) { return true }

  // Its words may be grouped in other ways, so that "rice. Flour" isn't rice flour.
  wary = readings.wary(ingredient)
  wary != line and @is_in(Reading { ..as_written, phrasing: wary })
}

// Some lines write a word in two pieces, as "chick peas" does chickpeas. They're read again with
// those words put together, and added at the end.
fn Exclusion.is_in_once_mended(self, reading: Reading) -> Bool {
  claim if result {
    any food in @named {
      not food.groceries.is_empty() or any term in food.terms { @has_all_words(reading.line, term) }
    }
  }

  mended = @words_broken_in(reading.line)
  if mended.is_empty() { return false }
  line = followed_by(reading.line, mended)
  prove every food in @named {
    every term in food.terms {
      if term.is_spelled_in(line) { @has_all_words(reading.line, term) }
    }
  } by {
    mending_adds_only_its_words(self, reading.line, mended, term)
  }

  @is_in(Reading { ..reading, line, phrasing: line })
}

fn Exclusion.words_broken_in(self, line: Str) -> List<Text> {
  claim every word in result { @own_words.has(word) and is_in_two_pieces(line, word) }

  pieces = words(line)
  var found = List<Text>()
  for at in 1..pieces.size {
    word = pieces[at - 1] + pieces[at]
    if @own_words.has(word) { found.push(word) }
  }

  found
}

// This is a function since the prover can't put text that's joined in place into a record.
fn followed_by(line: Str, mended: [Text]) -> Text { "{line}, {mended.join(", ")}" }

fn Exclusion.is_in(self, reading: Reading) -> Bool {
  claim every food in @named {
    every term in food.terms {
      if food.is_plainly_in(reading, term) { result }
    }
  }

  claim if result {
    any food in @named {
      not food.groceries.is_empty() or any term in food.terms { term.is_spelled_in(reading.line) }
    }
  }

  @named.any(food => food.has_term_in(reading) or food.has_grocery_in(reading))
}

// Few terms get past the first test, which is much the cheaper.
fn Food.has_term_in(self, reading: Reading) -> Bool {
  @terms.any(term => term.is_in(reading.line) and not @is_excused(term, reading))
}

// Every word has to be there, in any order, and even inside a longer word.
fn Term.is_in(self, line: Str) -> Bool {
  claim if @spells_its_name() and line.contains(@name) { result }
  claim if result {
    every word in @words {
      any spelling in word { line.contains(spelling) }
    }
  }

  @words.all(word => word.any(spelling => line.contains(spelling)))
}

// The line is rewritten only if it has something that could excuse the term. So no slip in the
// rewriting can let a plain line through.
fn Food.is_excused(self, term: Term, reading: Reading) -> Bool {
  claim if plainly_has(reading.phrasing, term.name, @exceptions_to(term), reading.is_choice) {
    not result
  }

  allowed = Excuses(reading, @names, @exceptions_to(term))
  allowed.may_be_in(reading.phrasing) and not term.is_left_in(allowed.words_left(reading.phrasing))
}

// Rice flour gets past gluten, and not past flour.
fn Food.exceptions_to(self, term: Term) -> List<Text> {
  if @names.has(term.name) { return exceptions_to(term.name) }
  exceptions_to(term.name) + foods.family_exceptions(term.name)
}

fn exceptions_to(name: Str) -> List<Text> {
  singulars(name).flat_map(form => foods.exceptions(form))
}

// A line loses its joining words when it's cut into clauses, so the "and" of "half-and-half" can't
// be asked of what's left.
fn Term.is_left_in(self, rest: Str) -> Bool {
  @words.all(word => word.any(spelling => rest.contains(spelling) or joints.has(" {spelling} ")))
}

fn Food.has_grocery_in(self, reading: Reading) -> Bool {
  if @groceries.is_empty() { return false }
  near = foods.groceries_near(unicode.split_where(reading.phrasing, c => c is not 'a'..='z'))
  near.any(grocery => @groceries.has(grocery) and @has_grocery(grocery, reading))
}

fn Food.has_grocery(self, grocery: Str, reading: Reading) -> Bool {
  allowed = Excuses(reading, @names, foods.family_exceptions(grocery))
  rest = allowed.phrases_left(reading.phrasing)
  as_whole_words(grocery).any(form => rest.contains(form))
}

// The rest is what the claims of `rules_out` mean. It's written apart from the code on purpose.

// The ingredient plainly has the one word that was excluded, or its singular, or a staple of its
// family.
pub spec fn plainly_meets(ingredient: Str, exclusion: Str) -> Bool {
  opaque

  typed = text_search.fold(exclusion)
  line = text_search.fold(ingredient)
  is_choice = readings.offers_choice(line)
  is_one_food(typed) and any form in singulars(typed) {
    plainly_has(line, form, exceptions_to(form), is_choice) or any staple in foods.staples(form) {
      plainly_has(line, staple, exceptions_to(staple) + foods.family_exceptions(staple), is_choice)
    }
  }
}

// The line has the name, and nothing that might excuse it: neither "free" nor the words of one of
// these exceptions. In a choice, only an exception of one word might.
spec fn plainly_has(line: Str, name: Str, exceptions: [Text], is_choice: Bool) -> Bool {
  line.contains(name)
    and (is_choice or not line.contains("free"))
    and every exception in exceptions {
      (is_choice and exception.has(' ')) or any word in words(exception) { not line.contains(word) }
    }
}

spec fn Exclusion.has_all_words(self, line: Str, term: Term) -> Bool {
  every word in term.words {
    any spelling in word { @finds(line, spelling) }
  }
}

// One of the exclusion's own words counts as itself when it's in two pieces, and as no more.
spec fn Exclusion.finds(self, line: Str, spelling: Str) -> Bool {
  line.contains(spelling)
    or any own in @own_words { is_in_two_pieces(line, own) and own.contains(spelling) }
}

spec fn is_in_two_pieces(line: Str, word: Str) -> Bool {
  pieces = words(line)
  any at in 1..pieces.size { word == pieces[at - 1] + pieces[at] }
}
