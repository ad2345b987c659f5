// What the proofs need: that an excluded word is found, and that little else is.
part of exclusions

// Each of its words is spelled in one way that its name has.
spec fn Term.spells_its_name(self) -> Bool {
  every word in @words {
    any spelling in word { @name.contains(spelling) }
  }
}

spec fn Food.looks_for(self, name: Str) -> Bool {
  any term in @terms { term.name == name and term.spells_its_name() }
}

// It looks for the word, its singulars, and the staples of any family that they name.
spec fn Food.covers(self, word: Str) -> Bool {
  every form in singulars(word) {
    @names.has(form)
      and @looks_for(form)
      and every staple in foods.staples(form) { @looks_for(staple) }
  }
}

// The reading is of a line as it stands, which has this term of the food and nothing to excuse it.
spec fn Food.is_plainly_in(self, reading: Reading, term: Term) -> Bool {
  reading.phrasing == reading.line
    and term.spells_its_name()
    and plainly_has(reading.line, term.name, @exceptions_to(term), reading.is_choice)
}

proof fn found_in_one_part(left: [u8], right: [u8], word: Str) {
  claim if is_unbroken(word) and (left + ", " + right).contains(word) {
    left.contains(word) or right.contains(word)
  }
}

proof fn found_in_one_word(parts: [Text], word: Str) {
  claim if is_unbroken(word) and word.size > 0 and parts.join(", ").contains(word) {
    any part in parts { part.contains(word) }
  }

  if parts.size > 1 { found_in_one_word(parts[..parts.size - 1], word) }
}

spec fn Term.is_spelled_in(self, line: [u8]) -> Bool {
  every word in @words {
    any spelling in word { line.contains(spelling) }
  }
}

// The line with its broken words written after it has no word but the line's and theirs.
proof fn mending_adds_only_its_words(exclusion: Exclusion, line: Str, mended: [Text], term: Term) {
  require every word in mended {
    exclusion.own_words.has(word) and is_in_two_pieces(line, word)
  }

  claim if term.is_spelled_in("{line}, {mended.join(", ")}") { exclusion.has_all_words(line, term) }

  prove every word in term.words {
    every spelling in word {
      if "{line}, {mended.join(", ")}".contains(spelling) { exclusion.finds(line, spelling) }
    }
  } by {
    found_in_one_part(line, mended.join(", "), spelling)
    found_in_one_word(mended, spelling)
  }
}
