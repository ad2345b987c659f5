// A club as the browser keeps it, and as a backup has it.
part of club

// Its ids are checked as it's read, but its circles may be broken.
pub type SavedClub {
  name: Text,
  cooks: List<Cook>,
  next_id: Int,
  settled: List<List<Int>> = [],
  frozen_on: FrozenOn = :unsaved,
  past: List<Month> = [],
}
  claim has_good_ids(@cooks, @next_id)

pub SavedClub is Json

// A circle that breaks a rule is undone, and the rest of the club still opens.
pub fn SavedClub.open(self) -> Club {
  claim result.cooks == @cooks and result.settled == sound_ones(@settled, @cooks)

  Club {
    name: @name,
    cooks: @cooks,
    next_id: @next_id,
    settled: sound_ones(@settled, @cooks),
    frozen_on: @frozen_on,
    past: @past,
  }
}

pub fn Club.saved(self) -> SavedClub {
  SavedClub {
    name: @name,
    cooks: @cooks,
    next_id: @next_id,
    settled: @settled,
    frozen_on: @frozen_on,
    past: @past,
  }
}

// Every change opens the saved club afresh, which loses no circle and no month.
pub proof fn reopens(club: Club) {
  claim if club.saved().open() returns opened { opened == club }
}
