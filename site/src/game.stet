// The season that's being played, which is saved in the browser after every move.
import storage
import ./rules/opinion
import ./rules/season { Season }

var first_season = new_season()

live saved = storage.slot("reef-wash", @first_season)

pub live season = @saved.value
pub live station = @season.station
pub live health = @season.health()
pub live reputation = opinion.reputation(@station.visits)

fn new_season() -> Season { Season(u32.wrap(Random.below(1 << 32))) }
