// The counts and keys that are shown in more than one phase of the game.
import icons { Icon }
import ./picture/colors { color_of, shirt_of }
import ./rules/hikers { Kind }
import ./rules/score { Fate, Score, star_scores }
import ./rules/stones { Rockfall }

// This is also the key to the trail's colors on the map.
pub view Fates(score: Score) {
  <div class="group">
    <h3>"The trail's {score.fates.size} steps"</h3>
    <div class="bar" aria-hidden="true">
      for fate in Fate.all {
        <i style.background-color={color_of(fate)} style.flex-grow={score.steps(fate)}></i>
      }
    </div>
    <dl class="fates">
      for fate in Fate.all {
        <div>
          <dt><i style.background-color={color_of(fate)}></i>{fate.label}</dt>
          <dd>{score.steps(fate)}</dd>
        </div>
      }
    </dl>
  </div>
}

pub view Shirt(kind: Kind) {
  <i class="hiker" style.background-color={shirt_of(kind)}></i>
}

pub view StoneCount(rockfall: Rockfall) {
  <div class="group">
    <h3>"Stones"</h3>
    <dl class="figures">
      <div><dt>"Dislodged"</dt><dd>{rockfall.dislodged()}</dd></div>
      <div><dt>"Resting"</dt><dd>{rockfall.resting()}</dd></div>
      <div><dt>"Fallen off"</dt><dd>{rockfall.fallen}</dd></div>
    </dl>
  </div>
}

pub view Stars(count: Int) {
  <span class="stars" role="img" aria-label="{count} of {star_scores.size} stars">
    for star in 0..star_scores.size { <Icon name={icons.star} class.won={star < count}/> }
  </span>
}
