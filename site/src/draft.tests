import ./exclusions { Exclusion }

// A way of naming a food, and an ingredient that it's meant to hide.
table Naming  | typed: Str                | is_short: Bool | meant: Str {
  bare        | "bacon"                   | true           | "150 g bacon"
  filler      | "No olives"               | true           | "12 olives"
  pair        | "goat cheese"             | true           | "4 oz goat cheese"
  hyphenated  | "sun-dried tomatoes"      | true           | "6 sun dried tomatoes"
  three_words | "severe mushroom allergy" | false          | "250 g mushrooms"
  polite      | "no pork please"          | false          | "1 lb pork"
  sentence    | "I don't eat leeks"       | false          | "3 leeks"
}

const joints: List<Text> = [", ", " and ", " OR ", ", and ", ", or ", "/", " & ", "; ", " plus "]

test "a card is saved just when its foods are named briefly, and then they're all hidden" (
  first: Naming,
  rest: List<Naming>,
  is_sitting_out: Bool,
) {
  namings = [first] + rest[..min(rest.size, 2)]
  for joint in joints {
    // The field makes an entry of whatever is between commas.
    typed = namings.map(naming => naming.typed).join(joint)
    excluded = typed.split(',').list().map(entry => Text(entry))
    draft = Draft { name: "Ann", excluded, is_sitting_out, dish_name: "Rice", ingredients: "rice" }
    profile = draft.check(Club(), none) catch _ {
      expect namings.any(naming => not naming.is_short)
      continue
    }

    for naming in namings {
      expect profile.excluded.any(entry => Exclusion(entry).rules_out(naming.meant))
    }

    expect namings.all(naming => naming.is_short)
  }
}
