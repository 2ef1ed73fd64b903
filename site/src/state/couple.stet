// The couple's two tunes.
import ../matching/pairing { Side }
import ../music/wedding { Wedding, sample_wedding }

pub var entered = sample_wedding

// These change only with the music, so typing a name doesn't start a search.
pub live first_tune = @entered.first.tune
pub live second_tune = @entered.second.tune

pub fn name_of(side: Side) -> Text { @entered.name_of(side) }
