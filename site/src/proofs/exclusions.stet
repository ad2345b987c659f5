// What the proof that an excluded word is found needs.
part of exclusions

// Each of its words is spelled in one way that its name has.
spec fn Term.spells_its_name(self) -> Bool {
  every word in @words {
    any spelling in word { @name.contains(spelling) }
  }
}

spec fn Food.looks_for(self, name: Str) -> Bool {
  any term in @terms { term.name == name and term.spells_its_name() }
}

// It looks for the word, its singulars, and the stems of any family that they name.
spec fn Food.covers(self, word: Str) -> Bool {
  every form in singulars(word) {
    @looks_for(form) and every stem in foods.relatives(form) { @looks_for(stem) }
  }
}
