// What becomes of a trail, worked out afresh from where a month's hikers and stones went. It checks
// rules/score.stet, so it calls nothing there and has its own numbers.
import ../rules/grid { Spot }
import ../rules/month { Month }
import ../rules/score { Fate }
import ../rules/season { Season }

pub fn expected_fate(month: Month, step: Spot) -> Fate {
  stones = month.rockfall.stones.count(stone => stone.end() == step and not stone.has_fallen)
  skippers = month.walks.count(walk => walk.taken.any(cut => cut.from < step.row < cut.to))
  if stones >= 2 { return :buried }
  if month.ground.at(step).is_washed_out { return :washed_out }
  if skippers >= 13 { :bypassed } else { :in_use }
}

fn expected_steps(season: Season, month: Int, fate: Fate) -> Int {
  season.trail.steps.count(step => expected_fate(season.months[month], step) == fate)
}

// The four counts, as `fates` reads them from the page.
pub fn expected_fates(season: Season, month: Int) -> List<Text> {
  [Fate.in_use, :bypassed, :buried, :washed_out].map(
    fate => "{expected_steps(season, month, fate)}"
  )
}

pub fn expected_score(season: Season, month: Int) -> Text {
  "{expected_steps(season, month, :in_use) * 100 / 156}%"
}
