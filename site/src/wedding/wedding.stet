// All that a couple has entered.
import json { Json }
import ../matching/pairing { Side }
import ../music/songbook
import ../music/tune { Tune }

pub data Family { name: Text, title: Text, tune: Tune }
pub Family is Json

pub data Wedding { first: Family, second: Family }
pub Wedding is Json

pub const sample_wedding = Wedding {
  first: family_with_song("The Lins", "Jasmine Flower"),
  second: family_with_song("The Bakers", "London Bridge"),
}

fn family_with_song(name: Str, title: Str) -> Family {
  Family { name, title, tune: songbook.named(title).tune }
}

pub fn Wedding.family(self, side: Side) -> edit Family {
  if side == :first { @first } else { @second }
}

// What the page calls a family, even while its name is blank.
pub fn Wedding.name_of(self, side: Side) -> Text {
  name = @family(side).name.trim()
  if name.is_empty() { "The {side.name} family" } else { name }
}
