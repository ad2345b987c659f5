// The field for what a cook won't eat. It says what each entry is taken to mean.
import text_search
import widgets/combobox { Option }
import ../dish { Dish }
import ../exclusions { Exclusion }
import ../exclusions/warnings { found_only_by_name, needing_both_words, words_left_out }

const common = [
  "dairy", "eggs", "gluten", "nuts", "peanuts", "soy", "sesame", "fish", "shellfish", "pork",
  "beef", "meat", "alcohol", "mushrooms", "cilantro", "chili",
]

// `search` is what has been typed and not yet entered.
pub view ExclusionField(edit excluded: List<Text>, edit search: Text, others: [Dish]) {
  live suggestions = suggest(@search.trim(), @excluded).map(food => option(food))
  live hidden = others.filter(dish => dish.clash(@excluded) is not none).map(dish => dish.name)

  // Save takes what's typed without its being entered, so that needs the warnings too.
  live entries = Set.of(@excluded + [Text(@search.trim())]).keys()

  <div class="field">
    <label for="excluded">"Excluded ingredients"</label>
    <combobox.MultiSelect
      id="excluded"
      placeholder="Such as dairy or celery"
      allows_custom={true}
      options={@suggestions}
      chosen={@excluded.map(food => option(food))}
      on.search={@search = value}
      on.change={@excluded = value.map(chosen => chosen.value)}
    />
    for at, exclusion in @excluded key at { <Covers exclusion={exclusion}/> }
    for entry in @entries { <BothWords entry={entry}/> }
    <OnlyByName entries={@entries}/>
    if not @excluded.is_empty() and not others.is_empty() {
      <small class="effect">
        "Dishes hidden so far: "
        <b>
          if @hidden.is_empty() { "none" } else { {@hidden.join(", ")} }
        </b>
      </small>
    }
    <small>
      "This goes by the words in a recipe, in English. For an allergy, read the ingredients too."
    </small>
  </div>
}

// Enter picks the first suggestion that isn't chosen yet, so that has to be what was typed.
fn suggest(typed: Str, chosen: [Text]) -> List<Text> {
  matches = common.filter(food => text_search.contains(food, typed)).map(food => Text(food))
  if typed.is_empty() { return matches }
  if matches.is_empty() or chosen.has(typed) { return [] }
  [Text(typed)] + matches.filter(food => food != text_search.fold(typed))
}

view Covers(exclusion: Str) {
  others = Exclusion(exclusion).also_covers()

  if others.size > 5 {
    <details class="covers">
      <summary><small><b>{exclusion}</b>" also hides {others.size} other foods"</small></summary>
      <small>"{others.join(", ")}."</small>
    </details>
  } else if not others.is_empty() {
    <small class="covers"><b>{exclusion}</b>" also hides {others.join(", ")}."</small>
  }
}

view BothWords(entry: Str) {
  for at, food in needing_both_words(entry) key at {
    <Caution entry={entry} food={food}>"hides only ingredients that have both words."</Caution>
  }
  for at, left_out in words_left_out(entry) key at {
    <Caution entry={entry} food={left_out.food}>
      "doesn't hide “{left_out.word}” by itself."
    </Caution>
  }
}

view Caution(entry: Str, food: Str, children: view()) {
  <small class="both-words">
    <b>{as_typed(food, entry)}</b>
    " " children() " Two foods go in separately."
  </small>
}

view OnlyByName(entries: [Text]) {
  names = names_to_note(entries)

  if not names.is_empty() {
    <small class="by-name">
      "Found only by that name: " <b>{names.join(", ")}</b>
      ". A diet or a group of foods has to be entered food by food."
    </small>
  }
}

// A food is named once, however many entries have it.
fn names_to_note(entries: [Text]) -> List<Text> {
  var names = Map<Text, Text>()
  for entry in entries {
    for food in found_only_by_name(entry) { names[food] = as_typed(food, entry) }
  }

  names.values()
}

// A food that's a whole entry keeps its case and accents.
fn as_typed(food: Str, entry: Str) -> Text {
  if food == text_search.fold(entry) { entry } else { food }
}

fn option(food: Str) -> Option { Option { value: food, label: food } }
