// What the form has to tell a cook about an entry that may not hide what they meant it to.
import text_search
import unicode
import ../exclusions { Exclusion, fillers, is_family, typed_clauses }
import ./readings
import ./wording { words }

// A food is named in one or two words. The page doesn't guess at a sentence.
pub fn is_wordy(text: Str) -> Bool { typed_foods(text).any(food => food.size > 2) }

// The two-word foods in an entry that hide nothing by either word alone, as "goat cheese" doesn't.
pub fn needing_both_words(text: Str) -> List<Text> {
  typed_foods(text)
    .filter(food => food.size == 2 and needs_every_word(food))
    .map(food => food.join(" "))
}

fn needs_every_word(food: [Text]) -> Bool {
  exclusion = Exclusion(food.join(" "))
  exclusion.also_covers().is_empty() and not food.any(word => exclusion.rules_out(word))
}

pub data LeftOut { food: Text, word: Text }

// The other two-word foods that don't hide one of their words, as "eggs mushrooms" doesn't hide
// mushrooms. A family's name, such as "red meat", can't be two foods.
pub fn words_left_out(text: Str) -> List<LeftOut> {
  typed_foods(text)
    .filter(pair => pair.size == 2 and not needs_every_word(pair))
    .filter_map(pair => {
      food = pair.join(" ")
      if is_family(food) or is_family(pair.join("")) { return none }
      exclusion = Exclusion(food)
      word = try pair.first_where(each => not fillers.has(each) and not exclusion.rules_out(each))
      LeftOut { food, word }
    })
}

// The foods in an entry that stand for no family, as "halal" doesn't, apart from those that have
// one of the warnings above.
pub fn found_only_by_name(text: Str) -> List<Text> {
  var named = typed_foods(text)
    .filter(food => words(food.join(" ")).any(word => not fillers.has(word)))
    .map(food => food.join(" "))

  // An entry such as "🥜" names no food in words, and is looked for just as it's written.
  if named.is_empty() and not text.is_blank() { named.push(text_search.fold(text)) }

  warned = needing_both_words(text) + words_left_out(text).map(left_out => left_out.food)
  named.filter(food => not warned.has(food) and Exclusion(food).also_covers().is_empty())
}

// The words of each food as they were typed, so fillers count, "sun-dried" is one, and
// "olives.celery" is two.
fn typed_foods(text: Str) -> List<List<Text>> {
  typed_clauses(text).map(
    clause => unicode
      .split_where(clause, c => c == ' ' or not readings.is_in_names(c))
      .filter(word => not words(word).is_empty())
      .map(word => Text(word))
  )
}
