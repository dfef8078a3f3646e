# The Switchback Builder

A one-button game about laying a trail up a mountain. Your crew digs steadily uphill, and each tap is a hairpin. Tight turns shake stones down onto the trail below, and wide ones tempt hikers to cut across. At the summit, a hundred hikers and four storms put your zigzag to the test, and you get before-and-after maps and a score.

Tap the mountain or press Space to start, and again to turn. P pauses, S skips the season, R starts over and M turns the sound off. There are five mountains. Your best trail on each is kept in the browser, and is dashed in for your next try.

It's written in Stet, whose pages are experimental. It has only been tried in Chromium, and needs Node 22.15 or later to build.

    stet run --watch    # serves it at http://127.0.0.1:8080
    stet test           # runs the tests, of which the page's need Chromium
    stet prove          # proves the claims
    stet release        # writes the site to site/dist

## How it plays

These are the choices that SPEC.md left open.

- The crew turns by itself at the mountain's edge. It turns at most once in a step, so a press that comes sooner, or where there's no room, waits its turn.
- A hairpin dislodges from 3 stones in forest to 14 in scree, and ordinary digging dislodges a few. Two stones on one step bury it. A stone is counted where it will end up, even while it's still shown rolling.
- A shortcut is a straight line from one step of the trail to a later one, up to 40 rows ahead. Each hiker has their own weights for distance and for steepness, and a least saving that's worth leaving the trail for. Rough ground counts as further, and trampled ground as less rough.
- Each month's storm deepens the ground that three or more hikers have crossed. A gully of 30 cm sheds stones, and washes out the trail at its foot.
- A step is still in use if it isn't buried or washed out, and more than half of September's hikers walked on it. The score is the share of such steps, and 55%, 65% and 80% each earn a star.
- Nothing is left to luck: the same turns on the same mountain give the same score.

## What's proved

These hold for every input to the functions in site/src/rules.

- **A hiker leaves the trail only for a shortcut that costs less, by their own measure, than the stretch that it skips** (`hike` in season.stet). A hiker who has a shortcut worth taking doesn't keep to the trail all the way (`Hiker.walk`). The measure itself, finding the corners, choosing the best of them and giving each month the right ground are only tested.
- **Stones never roll uphill.** Each move is to a neighboring spot in the row below, which is no higher on the ground that the stone was rolled over (`Rockfall.dislodge`). That the crew and the rain pass in the ground as it is at the time is only tested.
- **Every dislodged stone is counted once, as resting on the slope or fallen off the bottom.** Each pile holds just the stones that stopped there, and only a stone that reached the bottom row has fallen off (`Rockfall`, `Stone`).
- The trail is unbroken and stays on the mountain, and the crew can always go on. It turns only for a press or at the edge, and a press is used up only by a hairpin (`Trail`, `Climb`).
- Rain only deepens ground that has been trampled (`Ground.erode`). That the trampling is where the hikers went is only tested.
- The score is the share of steps in use, rounded down, so it's 100 only if all of them are (`Score.percent`). Deciding which steps are in use is only tested.
- Logging a trail never lowers or loses a best score (`Logbook.offer`). Saving the logbook in the browser is only tested.

## What's only tested

Besides the parts named above, tests cover how far stones roll, how gullies grow, and that three stars can be won on every mountain, though none by never tapping or by turning at every step.

Page tests play whole games in Chromium. They try the mouse, touch, the keys, pausing, reloading and a phone's screen. They read back the figures, and sample the colors of the trail, the stones and the gullies on the canvas.

The scenery, the moving figures and the rain were only checked by eye. The sounds are played in the tests, but nobody has listened to them.

## The code

- site/src/rules has the rules, with no page in them.
- site/src/picture draws on the canvas.
- site/src/game.stet has the state and the clock, and the files beside it have the views, the keys and the sound.

It uses Stet's look, icons, dialog, tooltips, shortcuts and extra/zoomable. It leaves out extra/data_table, since its figures are a few labeled numbers with no rows to sort or search. It leaves out tabs and extra/panes, since the two maps are meant to be seen together at one size, and toasts, since what the game announces belongs on the mountain.
