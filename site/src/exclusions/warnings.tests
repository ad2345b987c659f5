test is_wordy {
  "sun-dried tomatoes"          => false
  "cow's milk"                  => false
  "mushrooms, bacon and eggs"   => false
  "Goat cheese AND blue cheese" => false
  "and goat cheese"             => false
  "no  nuts !"                  => false
  "severe mushroom allergy"     => true
  "no pork please"              => true
  "allergic to nuts"            => true
  "eggs/sun dried tomatoes"     => true
  "no\u{a0}pork\u{a0}please"    => true
}

test "a cook is told of just the foods that need both of their words" {
  for food in ["goat cheese", "mushrooms bacon", "sun-dried tomatoes", "coconut milk"] {
    expect needing_both_words(food) == [food]
  }

  expect needing_both_words("bacon and goat cheese") == ["goat cheese"]
  for entry in [
    "bacon", "no bacon", "and bacon", "bok-choy", "no bok-choy", "bacon and olives", "red meat",
    "tree nuts", "peanut oil", "gluten-free diet", "no pork please",
  ] {
    expect needing_both_words(entry).is_empty()
  }
}

test "a name that can't be two foods has no word left out" {
  for entry in ["no bacon", "nut allergy", "red meat", "tree nuts", "shell fish", "nuts dairy"] {
    expect words_left_out(entry).is_empty()
  }

  expect words_left_out("Peanut oil") == [LeftOut { food: "peanut oil", word: "oil" }]
}

test found_only_by_name {
  "Halal, nuts and poultry" => ["halal", "poultry"]
  "and bacon"               => ["bacon"]
  "olives-celery"           => ["olives-celery"]
  "no pork please"          => ["no pork please"]
  "🥜"                      => ["🥜"]
  "allergy"                 => ["allergy"]
  "peanuts (allergy)."      => []
  "Gluten-free"             => []
  "eggs mushrooms"          => []
  " "                       => []
}
