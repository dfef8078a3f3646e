# The Switchback Builder

This is a one-button game about laying a trail up a mountain. Your crew digs steadily uphill, and each tap is a hairpin. Tight turns shake stones down onto the trail below, and wide ones tempt hikers to cut across. At the summit, a hundred hikers and four storms put your zigzag to the test, and your score is how much of it is still in use.

It's a web page written in Stet, whose pages are experimental. It has only been tried in Chromium, and needs Node 22.15 or later to build.

    stet run --watch    # serves it at http://127.0.0.1:8080
    stet test           # runs the tests, of which the page's need Chromium
    stet test --scripts # also runs the scripts in site/test
    stet prove          # proves the claims
    stet release        # writes the site to site/dist

## A first game

1. Open the page, which starts on Larch Knob, the first of five mountains. Tap the mountain or press Space, and then touch nothing. The crew turns by itself at each edge, and reaches the summit in about half a minute.
2. Watch the season, or press S to skip it. The hikers cut across your long legs, and the rain turns their tracks into gullies.
3. Read the report, which has maps from before and after the season. It says that **51%** of your trail is still in use. That's 80 of its 156 steps, since 65 were bypassed, 5 buried and 6 washed out. It also says "Bend 1 of 6 cost 36 steps".
4. Press D to dig that bend again, and Space to set off. This time, tap or press Space to turn. Keep the zigzag tight in meadows, turn in forest if you can, and cross scree without turning. A score of 55% earns your first star.

P pauses, R starts over, F finishes the climb on the dashed line of an earlier trail, and M turns the sound off or on.

## What's proved

The proofs cover the rules in site/src/rules, for every climb and every season. They don't cover the page around those rules, or a call that panics. The names in parentheses say where to find the claims.

- **A hiker leaves the trail only for a shortcut that costs less, by their own measure, than the stretch that it skips,** on that month's ground. They walk the whole shortcut, keep to the trail everywhere else, and reach the summit without a jump or a step off the mountain (`Month.follows`, `Hiker.walk`, `Season`).
- Hikers consider just the corners that the rules below allow. They cut every one that saves enough for them, unless they're partway along another shortcut or take one as good from the same step (`find_shortcuts`).
- Every hiker minds both distance and steepness. Sound trail is the smoothest ground, and rubble or a washout makes it rougher. Off the trail, trampling smooths the ground and a gully roughens it (effort.stet).
- **Stones never roll uphill.** Each move is to a neighboring spot in the row below, which was no higher when the stone came loose. A stone rolls at least a row if there's a way down, and never goes into the sky (`goes_down`).
- **Every dislodged stone is counted once, as resting on the slope or fallen off the bottom.** It's counted where it stopped, and can fall off only from the bottom row. No later digging or storm loses or moves it (`Rockfall`, `Stone`).
- The trail is unbroken and stays on the mountain, no other ground is dug, and the crew can always go on. Until it's told to finish, it turns only for a press or at the edge, and a press is used up only by a hairpin. A hairpin dislodges the number of stones that's set for its ground, and any other step one at most (`Trail`, `Climb`).
- The ground is trampled just where hikers left the trail. A storm deepens and washes out just the ground that the rules name, and its stones start in the deep gullies (`storm`).
- A step is in use exactly when the rules say so, and the score is their share, rounded down, so it's 100 only if all are in use (`fate_of`, `Score.percent`). Each month starts from what the crew or the month before it left, and its map's ground, stones and score are its own (`Season.new`, `surveys_of`).
- **Every lost step is charged to exactly one bend,** the one that the rules name, and a step that's in use to none (`bends_of`). The costliest bend is the lowest of those that cost the most (`costliest`).
- **A reworked or finished trail has exactly the stones, season and score of the same trail dug in one go** (`same_trail_same_season`). A rework keeps the old trail as far as one step past the hairpin before its bend, with no press waiting (`Climb.before_bend`).
- **Finishing never changes the trail that's already dug,** or moves its stones, and it takes the steps that the rules name, up to the summit. A crew that has met the dashed line, with no tap waiting, never leaves it, if it's a line that a crew could have dug (`Climb.finish_on`).
- A saved line can be reworked exactly when a crew could have dug it, and it's then dug again step for step (`Trail.with_columns`, `Climb.along`).
- Logging a trail never lowers or loses a best score that could be read, or changes another mountain's (`Logbook.offer`). Once a damaged logbook has been split into its mountains, each has the best that its own part gives, or none if that can't be read (`salvage`).
- The compiler also checks that nothing on the page is left to chance but the pitch of the stones' rattle (app.stet).

## What's only tested

- **The tuning is only tested.** That's how much distance, steepness and rough ground count, how big a saving is enough, how far a stone goes, which way it picks, whether it falls off the bottom row, how deep a storm cuts and how many stones it loosens. Tests show that three stars can be won on every mountain, and none by never tapping or by turning at every step. Some numbers, such as a stone's starting speed, show only in those games' scores.
- **So are the report's extras,** which are the maps' tracks, the stars, the advice and the corners cut per hiker. So is the fact that no hiker finds their whole walk costlier than the trail.
- **So is saving:** that a trail is logged at the summit, that the browser keeps it, that a damaged logbook is split up rightly, and that reworking and going back leave the best score in place.
- **So is all of the page,** including that it passes the rules the chosen mountain and the player's presses, and shows what they return. Tests play whole games in Chromium by mouse, touch and keys, and read back the figures and the canvas's colors. They cover which line is dashed in, when Finish works, how hikers and stones are replayed, and windows from 320 by 240 pixels up. Scripts reset the browser's graphics on each screen, and try scrollbars that take up room.

The scenery, the figures' movements and the rain were only checked by eye. The sounds are played in the tests, but nobody has listened to them.

## The rules

These are the choices that SPEC.md left open. The same turns on the same mountain always give the same score, however the trail came to be dug.

### Digging

- The crew digs one step in each row, and turns by itself at the mountain's edge. It turns at most once in a step, so a press that comes sooner, or where there's no room, waits its turn. Quick presses pile up, since each one is a hairpin.
- A hairpin dislodges from 3 stones in forest to 14 in scree, and ordinary digging dislodges a few. Two stones on one step bury it.
- A stone is counted at once where it will end up. It's shown rolling the whole way, and goes faster if it must, to land before the season opens or its own storm ends.

### The season and the score

- A shortcut is a straight line from one step of the trail to a later one, up to 40 rows ahead. The trail has to be all on one side of it, and it can't touch the sky.
- Each hiker has their own weights for distance and for steepness, and a least saving that's worth leaving the trail for. Rough ground counts as further, and trampled ground as less rough.
- Each month's storm deepens the ground that three or more hikers have crossed, to 90 cm at most. A gully of 30 cm or more sheds stones, and washes out the steps just below it.
- A step is still in use if it isn't buried or washed out, and more than half of September's hikers walked on it. The score is the share of such steps, rounded down, and 55%, 65% and 80% each earn a star.
- The report praises a score of 95% or more. Below that, it blames your own stones if they buried more steps than were lost in the season. Stones from a gully count against the shortcuts.

### Reworking a trail

- Every hairpin is a bend, including the crew's own at the edge, and they're numbered from 1 at the bottom. Each step that isn't in use after September is charged to one bend. "Nearest" goes by rows, and the lower bend wins a tie.
  - A bypassed step goes to the nearest hairpin that was skipped by a September shortcut that also skipped the step. A shortcut doesn't skip the steps at its two ends.
  - A buried step goes to the hairpin nearest to where its second stone came loose, whether the crew or a storm dislodged it.
  - A washed-out step goes to the first hairpin in a higher row, or else to the last one.
- Every report opens on its costliest bend, which the After map rings, with its steps outlined. Lower bend and Higher bend move by one, and a click or tap on that map picks the hairpin that's closest on the picture. A drag or a pinch picks nothing.
- Dig this bend again, or D, takes the crew back to the hairpin before the chosen one, or to the trailhead for bend 1. That hairpin and the trail below it are kept, with their stones at rest, and all that came later is gone. The crew waits, facing out of the hairpin, for a tap or Space that doesn't turn it.
- Until the new report, Start over and R go back to the waiting crew. On any report, Try again, R and Next mountain start afresh.
- A reworked trail's report compares its score with the old trail's. There, and while the crew waits, Keep the old trail brings back the previous report, with no "New best", no comparison and no further step back.

### Finishing on the dashed line

- The dashed line is the old trail in a rework, and otherwise your best one. While the crew is digging and there's such a line, Finish on the dashed line, or F, ends the climb at once. The button is there only then, and neither works during a pause.
- Taps that are waiting make their hairpins first, as soon as there's room. Then each step goes toward the line's step in the next row, or keeps its heading if that's straight above, unless it would leave the mountain. A crew that never meets the line ends wherever it reaches the top row.
- The skipped digging makes no sound. The summit looks as it would if the trail had been tapped out, with only the last stones still rolling.

### Best trails

- Your best trail on each mountain is kept in the browser as soon as the crew reaches the summit. That includes a reworked or finished one, even if you then keep the old trail. A tie leaves the earlier trail.
- At the trailhead, Rework best trail opens that trail's report, with no "New best". Its figures are worked out again from the saved line, and the saved score is raised if it's lower, but never lowered.
- A crew sets off to the right from the trailhead, moves one column in each row and stays on the mountain. A saved line that does otherwise can't be reworked. Its score still stands, and it's dashed in and can be finished on.
- A mountain whose saved score or line can't be read has no best, so its next trail becomes its best, and the other mountains keep theirs. That goes for a score that isn't a whole number from 0 to 100, and for a line with the wrong number of rows or a column off the grid.

### The page

- Space starts the climb, turns the crew or carries on a paused game, even just after the help is closed or Sound is clicked or tapped. The press that closes the help does nothing else.
- Space presses Sound, How to play, Rework best trail, the waiting crew's Keep the old trail or the season's buttons only if they were reached with Tab, and never during the climb.
- Finish is above Turn, beside the mountain's name. Where the panel is below the mountain, or the window is under 240 pixels high, it takes the place of the game's title. Either way it's in view, and doesn't move or shrink the mountain.
- On an unscrolled page, a tap where Start digging just was turns the crew or does nothing.
- In any window of at least 640 by 360, the report's maps are side by side, the same size and at least 200 pixels wide. The score and the chosen bend's buttons then show without scrolling, by mouse or by touch. In no window do the zoom buttons lie over a map.
- The report's key names the trail's colors, the hikers' tracks, the gullies and the chosen bend.
- No screen scrolls sideways in a window that's at least 320 pixels wide, even where scrollbars take up room.
- If the browser resets its graphics, every picture comes back by itself once the browser has recovered.

## Limits

- If the saved text as a whole can't be read, as when it's cut off halfway, the game starts with no bests.
- Turn ignores a press for half a second after Start digging, which it takes for a double press. Taps on the mountain all count.
- The letter keys need a Latin keyboard layout. The buttons work with any.
- High-contrast mode blanks the samples in the color keys.
- A saved score that's higher than its line earns keeps better trails out, until one beats that score.
- The report's buttons can appear where Skip to the end was. A slow second press may then land on Next mountain or Keep the old trail, and the new trail is lost unless it's the best.
- In a small window, such as 375 by 553 or 568 by 320, Turn is below the fold. Tapping the mountain still turns the crew.
- During the climb, a buried step looks sound for a moment while one more stone rolls to it.
- Tapping once a second can win three stars on Larch Knob, with no need to read the slope. Taps at rows 2, 7, 12 and so on score 82%.

## The code

- site/src/rules has the rules, with no page in them.
- site/src/picture draws on the canvas.
- site/src/game.stet has the state and the clock, and the files beside it have the views, the keys and the sound.
- site/style.css ends with the layouts, and site/src/layout.tests has what they promise.
- site/src/helpers has what the page's tests share. The rules' tests share slopes.tests and saves.tests.

It uses Stet's look, icons, dialog, tooltips, shortcuts, extra/zoomable and extra/gestures. It leaves out extra/data_table, since its figures are a few labeled numbers with no rows to sort or search. It leaves out tabs and extra/panes, since the two maps are meant to be seen together at one size, and toasts, since what the game announces belongs on the mountain.
