// The guide as it's saved in this browser, the chosen season, and what follows from those.
import storage
import ./rules/couplets
import ./rules/guide { Guide }
import ./rules/report
import ./rules/sample
import ./rules/survey
import ./rules/traits { Season }

live saved = storage.slot("guide", sample.park)
live saved_season = storage.slot("season", Season.summer)

pub live guide: Guide = @saved.value
pub live season: Season = @saved_season.value
pub live branches = survey.branches(@guide, @season)
pub live numbered = couplets.numbered(@branches, @season)
pub live results = report.of(@branches, @guide.species, @season)

pub fn choose_season(chosen: Season) { @saved_season.set(chosen) }
