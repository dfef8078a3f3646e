# The Switchback Builder

A one-button game about laying a trail up a mountain. Your crew digs steadily uphill, and each tap is a hairpin. Tight turns shake stones down onto the trail below, and wide ones tempt hikers to cut across. At the summit, a hundred hikers and four storms put your zigzag to the test, and you get before-and-after maps and a score.

Tap the mountain or press Space to start, and again to turn. P pauses, F finishes the climb on the dashed line, S skips the season, R starts over, D digs a bend of the report again and M turns the sound off. There are five mountains. Your best trail on each is kept in the browser as soon as the crew reaches the summit, and is dashed in for your next try.

It's written in Stet, whose pages are experimental. It has only been tried in Chromium, and needs Node 22.15 or later to build.

    stet run --watch    # serves it at http://127.0.0.1:8080
    stet test           # runs the tests, of which the page's need Chromium
    stet test --scripts # also runs the scripts in site/test
    stet prove          # proves the claims
    stet release        # writes the site to site/dist

## How it plays

These are the choices that SPEC.md left open.

- The crew turns by itself at the mountain's edge. It turns at most once in a step, so a press that comes sooner, or where there's no room, waits its turn. Quick presses pile up, since each one is a hairpin.
- However the help was opened and closed, the next Space starts the climb or carries on a paused game, and so does a Space after a click or tap on Sound. The press that closes the help does nothing else. Space presses Sound, How to play, Rework best trail, the waiting crew's Keep the old trail or the season's buttons only if they were reached with Tab, and never during the climb.
- A hairpin dislodges from 3 stones in forest to 14 in scree, and ordinary digging dislodges a few. Two stones on one step bury it. A stone is counted where it will end up, even while it's still shown rolling.
- Every stone is shown rolling the whole way, and lands before the season opens or its own storm ends. The game doesn't wait for it: a fall that would take too long goes faster. Finishing on the dashed line skips the rolling that goes with the skipped digging.
- A shortcut is a straight line from one step of the trail to a later one, up to 40 rows ahead, with the trail all on one side of it. A line that touches the sky isn't a corner, so no hiker is offered it. Each hiker has their own weights for distance and for steepness, and a least saving that's worth leaving the trail for. Rough ground counts as further, and trampled ground as less rough.
- Each month's storm deepens the ground that three or more hikers have crossed, to 90 cm at most. A gully of 30 cm sheds stones, and washes out the trail at its foot.
- A step is still in use if it isn't buried or washed out, and more than half of September's hikers walked on it. The score is the share of such steps, and 55%, 65% and 80% each earn a star.
- The report blames your own stones if they buried more steps than were lost in the season. Stones from a gully count against the shortcuts.
- In any window of at least 640 by 360, the report's maps are side by side, the same size and at least 200 pixels wide, and the score and the chosen bend's buttons show without scrolling, by mouse or by touch. In no window do the zoom buttons lie over a map. The report's key names the hikers' tracks, the gullies and the chosen bend as well as the trail's colors.
- No screen scrolls sideways in a window that's at least 320 pixels wide, even where scrollbars take up room.
- A mountain whose saved score or line can't be read has no best, and its next trail becomes its best. That goes for a score that isn't a whole number from 0 to 100, and for a line with the wrong number of rows or a column off the grid. Every other mountain keeps its score and its line.
- If the browser resets its graphics, every picture comes back by itself once the browser has recovered, just as it would have been.
- Nothing is left to luck: the same turns on the same mountain give the same score.

### Reworking a trail

- Every hairpin is a bend, including the crew's own turns at the edge, and they're numbered from 1 at the bottom. Each step that isn't in use after September is charged to one bend. "Nearest" goes by rows, and the lower bend wins a tie.
  - A bypassed step goes to the nearest hairpin that was skipped by a September shortcut that also skipped the step. A shortcut doesn't skip the steps at its two ends.
  - A buried step goes to the hairpin nearest to where its second stone came loose, whether the crew or a storm dislodged it.
  - A washed-out step goes to the first hairpin in a higher row, or else to the last one.
- The report shows one bend at a time, and opens on the costliest, or the lowest of those. The After map rings it and outlines its steps. Lower bend and Higher bend move by one, and a click or tap on the After map picks the hairpin that's closest on the picture. A drag or a pinch picks nothing.
- Dig this bend again, or D, takes the crew back to the hairpin before the chosen one, or to the trailhead for bend 1. That hairpin stays made. The trail up to it is kept, with the stones from digging it at rest, and all that came later is gone. The old trail is dashed in, in place of the best one. The crew waits, facing out of the hairpin, for a tap or Space that doesn't turn it. Until the report, Start over and R go back to the waiting crew.
- A reworked trail has exactly the stones, season and score of the same trail dug in one go, and is logged like any other. Its report compares its percentage with the old trail's.
- There, and while the crew waits, Keep the old trail brings back the previous trail's report. That opens on its costliest bend, with no "New best", no comparison and no further step back. A best score that the reworked trail set is kept. On any report, Try again, R and Next mountain start afresh.
- At the trailhead, Rework best trail opens the best trail's report, with no "New best". Its figures are worked out again from the saved line. If the score that was saved with it is lower than that, it's raised, and if it's higher, it's left. A line that no crew could have dug gets no such button, though its score still stands.

### Finishing on the dashed line

- Finish on the dashed line, or F, ends the climb at once. It works while the crew is digging and a line is dashed in: the old trail in a rework, or else the best one. The button is there only then, and is disabled during a pause.
- What's dug stays dug, and taps that are waiting make their hairpins first. Then each step goes toward the dashed line's step in the next row, so a crew that has met the line keeps to it. One that never meets it ends wherever it reaches the top row.
- The summit looks as it would if the same trail had been tapped out, with only the last stones still rolling. The skipped digging makes no sound. The stones, the season, the report and the logbook are those of any climb.
- A saved line that no crew could have dug is still dashed in, so it can be finished on. The trail stays unbroken and on the mountain all the same: where the line jumps, goes straight up or goes into the sky, the crew leaves it and heads for it again. If the line's next step is straight above the crew, they keep their heading.
- The button is above Turn, beside the mountain's name. Where the panel is below the mountain, as on an upright phone, or the window is under 240 pixels high, it takes the place of the game's title for the climb. Either way, it's in view, and the mountain keeps its size and its place.
- On an unscrolled page, a tap where Start digging just was turns the crew or does nothing. It never ends or restarts the climb.

## Limits

- If the saved text as a whole can't be read, as when it's cut off halfway, the game starts with no bests.
- Turn ignores a press for half a second after Start digging, which it takes for a double press. Taps on the mountain all count.
- The letter keys need a Latin keyboard layout. The buttons work with any.
- High-contrast mode blanks the samples in the color keys.
- A saved score that's higher than its line earns keeps better trails out, until one beats that score.
- The report's buttons can appear where Skip to the end was. A slow second press may then land on Next mountain or Keep the old trail, and the new trail is lost unless it's the best.
- In a small window, such as 375 by 553 or 568 by 320, Turn is below the fold. Tapping the mountain still turns the crew.
- During the climb, a buried step looks sound for a moment while one more stone rolls to it.
- Tapping once a second can win three stars on Larch Knob, with no need to read the slope. Taps at rows 2, 7, 12 and so on score 82%.

## What's proved

The proofs cover the rules in site/src/rules, for every climb and every season. They don't cover the page around those rules, or a call that panics. The names in parentheses say where to find the claims.

**Hikers**

- **A hiker leaves the trail only for a shortcut that costs less, by their own measure, than the stretch that it skips,** on that month's ground. They walk the whole shortcut, keep to the trail everywhere else, and reach the summit without a jump (`Month.follows`, `Hiker.walk`).
- They cut every corner that saves enough for them, unless they're partway along another shortcut or take one as good from the same step. They consider just the corners within 40 rows whose straight line stays on the mountain (`find_shortcuts`).
- Every hiker minds both distance and steepness. Sound trail is the smoothest ground, and rubble or a washout makes it rougher. Off the trail, trampling smooths the ground and a gully roughens it (effort.stet).
- **No hiker ever steps off the mountain** (`Season`).
- Only tested: how much distance, steepness and rough ground count, and how big a saving is enough.

**Stones**

- **Stones never roll uphill.** Each move is to a neighboring spot in the row below, which was no higher when the stone came loose. A stone rolls at least a row if there's a way down, and never goes into the sky (`goes_down`).
- **Every dislodged stone is counted once, as resting on the slope or fallen off the bottom.** It's counted where it stopped, and can fall off only from the bottom row. No later digging or storm loses or moves it (`Rockfall`, `Stone`).
- Only tested: how far a stone goes, which way it picks, and whether it stops on the bottom row or falls off.

**Digging**

- The trail is unbroken and stays on the mountain, and the crew can always go on. No other ground is dug (`Trail`, `Climb`).
- Until it's told to finish on the dashed line, the crew turns only for a press or at the edge. A press is used up only by a hairpin.
- A hairpin dislodges the number of stones that's set for its kind of ground, and any other step dislodges one at most (`Climb.advance`).

**Rain and the score**

- The ground is trampled just where hikers left the trail. A storm deepens what three or more have crossed, to 90 cm at most, and changes no other ground except to wash out the steps just below a gully of 30 cm or more. Its stones start in those gullies (`storm`).
- A step is in use exactly when it isn't buried or washed out, and more than half of the month's hikers walked on it. The score is the share of those steps, rounded down, so it's 100 only if all are in use (`fate_of`, `Score.percent`).
- Each month starts from what the crew or the month before it left. The ground, stones and score that are recorded for its map are that month's own (`Season.new`, `surveys_of`).
- Only tested: how deep a storm cuts, how many stones it loosens, the map's tracks, the stars, the advice and the corners cut per hiker.

**Reworking and finishing**

- **Every lost step is charged to exactly one bend,** the one that "Reworking a trail" names, and a step that's in use to none. So the bends add up to September's counts (`bends_of`). The bend that's picked as the costliest is the lowest of those that cost the most (`costliest`).
- Digging a bend again keeps the old trail as far as one step past the hairpin before that bend, with no press waiting (`Climb.before_bend`).
- **A reworked or finished trail has exactly the stones, season and score of the same trail dug in one go** (`same_trail_same_season`).
- **Finishing never changes the trail that's already dug,** or moves its stones, and it ends at the summit. Each waiting tap makes its hairpin as soon as there's room. After those, each step goes toward the dashed line's step in the next row, unless that way is off the mountain (`Climb.finish_on`).
- **A finishing crew that has met the dashed line, with no tap waiting, never leaves it,** if it's a line that a crew could have dug.
- Only tested: which line is dashed in, and when F and the button work.

**Best trails**

- A saved line can be reworked exactly when a crew could have dug it: it sets off to the right from the trailhead, moves one column in each row, and stays on the mountain up to the summit. It's then dug again step for step (`Trail.with_columns`, `Climb.along`).
- Logging a trail never lowers or loses a best score that could be read, or changes another mountain's (`Logbook.offer`).
- Once a damaged logbook has been split into its mountains, each has the best that its own part gives, or none if that can't be read, whatever the other parts hold (`salvage`).
- Only tested: that a trail is logged at the summit, that the browser saves it and reads it back, that a damaged logbook is split up rightly, and that reworking and going back leave the best score in place.

**Luck**

- Nothing on the page is left to chance but the pitch of the stones' rattle. Every other random number comes from a seed (app.stet).

## What's only tested

That the page passes the rules the chosen mountain and the player's presses, and shows what they return, is only tested.

Besides the parts named above, tests cover that no hiker finds their whole walk costlier than the trail or is drawn off the mountain, and that a stone is replayed downward, with no jump, and lands where it's counted in time. They also cover that three stars can be won on every mountain, though none by never tapping or by turning at every step. Some tuning, such as a stone's starting speed and how hard the trail brakes it, has no test of its own, and shows only in those games' scores.

A finish on any line, sound or damaged, is also compared with a plain model, and with the same trail tapped out by hand.

Page tests play whole games in Chromium. They try the mouse, touch, the keys, the help, pausing, reloading, picking a bend, reworking, going back, finishing on the dashed line, a second tap where the crew was started, damaged bests, and windows from 320 by 240 pixels up. They read back the figures, and sample the colors of the trail, the stones, the gullies and the chosen bend on the canvas.

Scripts in site/test play the built site in a Chromium of their own. Two crash its GPU process on each screen, and expect the same pictures back, but for the smoothing of a few pixels. The third has scrollbars that take up room, and checks that no screen scrolls sideways.

The scenery, the moving figures, the way that they face and the rain were only checked by eye. The sounds are played in the tests, but nobody has listened to them.

## The code

- site/src/rules has the rules, with no page in them.
- site/src/picture draws on the canvas.
- site/src/game.stet has the state and the clock, and the files beside it have the views, the keys and the sound.

It uses Stet's look, icons, dialog, tooltips, shortcuts, extra/zoomable and extra/gestures. It leaves out extra/data_table, since its figures are a few labeled numbers with no rows to sort or search. It leaves out tabs and extra/panes, since the two maps are meant to be seen together at one size, and toasts, since what the game announces belongs on the mountain.
