// What's beside the mountain, or below it on a phone.
import icons { Icon }
import ./bend { KeepOldTrail }
import ./figures { Fates, Shirt, Stars, StoneCount }
import ./game { Outcome }
import ./keys
import ./rules/calendar { Day }
import ./rules/grid { top_row }
import ./rules/hikers { Kind }
import ./rules/peaks { Peak }
import ./rules/score { stars_for }
import ./rules/season { month_names }

pub view Trailhead() {
  <p class="lead">
    "Your crew digs steadily uphill, and each tap is a hairpin. Then a summer of hikers and rain decides how much of your trail survives."
  </p>
  <StartButton/>
  <fieldset class="peaks">
    <legend>"Mountain"</legend>
    for peak in Peak.all {
      <label>
        <input type="radio" name="peak" checked={peak == game.peak} on.change={game.choose(peak)}/>
        <span class="name">{peak.title}</span>
        best = game.logbook.best(peak)
        if best is some(entry) { <b>"{entry.percent}%"</b> }
        <Stars count={stars_for(best?.percent else 0)}/>
      </label>
    }
  </fieldset>
  if game.logbook.best(game.peak) is not none {
    <p class="lead">"The dashed line is your best trail here."</p>
  }
  if game.best_trail is not none {
    <Buttons label="Best trail">
      <button on.click={game.rework_best()}><Icon name={icons.route}/>"Rework best trail"</button>
    </Buttons>
  }
  <FieldGuide/>
}

pub view Worksite() {
  live climbed = game.progress.floor().to_int_clamped(0, top_row)

  <Steering climbed={@climbed}/>
  <dl class="figures">
    <div><dt>"Steps dug"</dt><dd>"{@climbed + 1} of {top_row + 1}"</dd></div>
    <div><dt>"Hairpins"</dt><dd>{game.climb.trail.hairpins()}</dd></div>
  </dl>
  <StoneCount rockfall={game.climb.rockfall}/>
  if game.phase == :waiting {
    <Buttons label="Old trail"><KeepOldTrail/></Buttons>
  } else {
    <div class="row">
      <PauseButton/>
      <button on.click={game.start_over()}><Icon name={icons.rotate_ccw}/>"Start over"</button>
    </div>
  }
  <FieldGuide/>
}

// The top of the worksite: how far up the crew is, and the buttons that send it on.
view Steering(climbed: Int) {
  <div class="steering">
    <h2>
      if game.phase == :summit { "Summit!" } else { {game.peak.title} }
    </h2>
    <progress aria-label="Height climbed" max={top_row} value={climbed}></progress>
    if game.phase == :waiting { <StartButton/> } else { <TurnButton/> }
    if game.phase == :climbing and game.dashed_line is not none { <FinishButton/> }
  </div>
}

pub view Summer(outcome: Outcome, day: Day) {
  live survey = outcome.surveys[day.storms_past()]

  <h2>"A season on {game.peak.title}"</h2>
  <ol class="months">
    for month, name in month_names key month {
      <li aria-current={if month == day.month { "step" } else { none }}>
        {name}
        <b>
          if month < day.storms_past() {
            "{outcome.surveys[month + 1].score.percent()}%"
          } else {
            "–"
          }
        </b>
      </li>
    }
  </ol>
  <Fates score={@survey.score}/>
  <StoneCount rockfall={@survey.rockfall}/>
  <Buttons label="Playback">
    <PauseButton/>
    <button on.click={game.end_season()}><Icon name={icons.fast_forward}/>"Skip to the end"</button>
  </Buttons>
  <Crowd/>
}

// A row of buttons that take Space only if they were reached with Tab.
view Buttons(label: Str, children: view()) {
  <div
    class="row"
    role="group"
    aria-label={label}
    on.keydown={keys.leave_space_to_buttons(event)}
    on.mousedown={keys.keep_focus_off_buttons(event)}
  >
    children()
  </div>
}

view StartButton() {
  <button class="primary big" on.click={game.start()}>
    <Icon name={icons.pickaxe}/>"Start digging"
  </button>
}

view TurnButton() {
  <button
    class="primary big"
    disabled={game.phase == :summit or game.is_paused}
    on.click={game.turn()}
  >
    <Icon name={icons.arrow_left_right}/>"Turn"
  </button>
}

view FinishButton() {
  <button class="finish" disabled={game.is_paused} on.click={game.finish_on_dashed_line()}>
    <Icon name={icons.flag}/>"Finish on the dashed line"
  </button>
}

view PauseButton() {
  <button disabled={game.is_paused} on.click={game.pause()}>
    <Icon name={icons.pause}/>"Pause"
  </button>
}

view Crowd() {
  <div class="group">
    <h3>"On the trail"</h3>
    <ul class="guide">
      for kind in Kind.all {
        <li><Shirt kind={kind}/><p><b>{kind.label}</b>" {habit_of(kind)}"</p></li>
      }
    </ul>
  </div>
}

table habit_of(kind: Kind) -> Str {
  :runner     => "barely notice how steep it is."
  :day_hiker  => "will scramble to save a long walk."
  :backpacker => "feel every meter that they climb."
  :stroller   => "would rather go the long way round."
}

view FieldGuide() {
  <div class="group">
    <h3>"Reading the slope"</h3>
    <ul class="guide">
      <li>
        <i class="meadow"></i>
        <p><b>"Meadow"</b>" invites shortcuts. Keep the zigzag tight here."</p>
      </li>
      <li>
        <i class="scree"></i>
        <p><b>"Scree"</b>" sheds stones at every turn. Cross it and keep going."</p>
      </li>
      <li>
        <i class="forest"></i>
        <p><b>"Forest"</b>" deters hikers and catches stones. It's the place to turn."</p>
      </li>
      <li><i class="crag"></i><p><b>"Crag"</b>" deters hikers too, but stones fly off it."</p></li>
    </ul>
  </div>
}
