// What one bend of the report's trail cost, and the buttons for reworking it.
import icons { Icon }
import ./game
import ./rules/bends { Bend }

pub view BendCost(bends: [Bend], chosen: Int) {
  <div class="bend" role="group" aria-label="Bends" tabindex="-1">
    <p role="status">
      <b>"Bend {chosen + 1} of {bends.size}"</b>" cost {cost_of(bends[chosen])}."
    </p>
    <div class="row">
      <button disabled={chosen == 0} on.click={game.choose_bend(chosen - 1)}>
        <Icon name={icons.arrow_down}/>"Lower bend"
      </button>
      <button disabled={chosen == bends.size - 1} on.click={game.choose_bend(chosen + 1)}>
        <Icon name={icons.arrow_up}/>"Higher bend"
      </button>
    </div>
    <button on.click={game.dig_again()}><Icon name={icons.pickaxe}/>"Dig this bend again"</button>
  </div>
}

pub view KeepOldTrail() {
  <button on.click={game.keep_old_trail()}><Icon name={icons.undo_2}/>"Keep the old trail"</button>
}

fn cost_of(bend: Bend) -> Text {
  if bend.losses.is_empty() { return "no steps" }
  total = bend.losses.size.with_noun("step", "steps")
  "{total}: {bend.steps(:bypassed)} bypassed, {bend.steps(:buried)} buried, {bend.steps(:washed_out)} washed out"
}
