# Reviews

## 2027-01-09, at 1035be0

### Bugs

1. **In a small, squarish window, the chosen bend's buttons are below the fold.** It's minor, since scrolling reaches them.
   - Input: in a window of 640 by 640, tap at rows 8, 16 and 25 on Larch Knob, and go on to the report.
   - Right answer: Lower bend, Higher bend and Dig this bend again are in view. README.md says that "in any window of at least 640 by 360 … the score and the chosen bend's buttons show without scrolling".
   - What it did: none of the three shows. The first two begin 641 pixels down, and Dig this bend again runs from 681 to 713. At 700 by 700, that button is cut in half. It's cut or hidden in every window tried that's from 640 to 712 tall and no wider than it's tall, on a reworked trail's report too.

### For the owner to decide

- **One damaged trail costs every mountain's best.** With 62% saved on both Larch Knob and Marmot Ridge, take one column off Marmot Ridge's saved line, and reload. No score is listed, and nothing says why. The next climb then saves 51% as Larch Knob's best. The old text survives only under the storage key `logbook.unread`. README.md names this, and I could cause it only by editing the storage.
- **A saved score that's higher than its line earns keeps better trails out.** With the 48% line saved as 70%, a 62% trail isn't kept. The trailhead lists 70%, and Rework best trail opens at 48%. README.md names this. A later change to the rules could bring it about for any player.
- **A slow second press lands on another button.** A quick double press is dropped, but one 0.6 seconds later isn't.
  - At 390 by 844, Skip to the end gives way to Next mountain. At 1280 by 800, its top edge gives way to Keep the old trail. Either throws away the new trail before its report has been read, unless it's the best.
  - The right end of Start digging gives way to Finish on the dashed line, which ends the climb. R starts over.
- **At 375 by 553 and 568 by 320, Finish is in view and Turn isn't,** though the ticket keeps Turn as the main button. README.md names this, and tapping the mountain still turns.
- **Where scrollbars take up room, the report gets a sideways one,** as at 1280 by 720 and 1440 by 800. It spills by 11 pixels, and nothing is cut off.

### What was tried

All of it was on the built site in Chromium, with touch emulated. Nothing else turned up.

- 389 random games on the five mountains, with piled-up taps, pauses, starting over, picking bends, reworks of reworks, finishing by key and by button, going back and reloading. Their hairpins, saved lines, best scores and comparisons matched a separate model, and nothing panicked.
- The same trails, dug in one go by a native build of the rules, had the page's counts of steps and stones. There, none of 108,188 stones went uphill, and each of 138,892 shortcuts was cheaper to its hiker.
- The report in some 300 sizes of window, with and without scrollbars, and the Finish button in 340.
- Two tabs climbing at once, storage that's full or blocked, double presses, a tap in the top row, a capital F and Ctrl+F.

## 2027-01-09, a second review, at 112c0c0

The code is the same as above, so those findings stand.

### Bugs

1. **If the browser resets its graphics, the mountain is gone until the page is reloaded.** A browser may do that when a graphics driver restarts or memory runs short. I forced it, so I can't say how often a player would meet it. The score and the saved trails aren't harmed.
   - Input: start Chromium with canvases on the GPU, which without one takes `--enable-gpu --use-gl=angle --use-angle=swiftshader --enable-unsafe-swiftshader --ignore-gpu-blocklist --enable-gpu-rasterization`. Start a climb on Larch Knob, pause, and send the DevTools command `Browser.crashGpuProcess`. The canvas gets `contextlost` and then `contextrestored`. Carry on.
   - Right answer: the picture comes back, since the browser has given the canvas back and the game is still running. The player steers by the ground, and SPEC.md promises a before-and-after map.
   - What it did: there's no mountain, and the trail is drawn at half size, with the crew and the stones smeared along it. The report's maps then have a trail and no mountain, and starting afresh doesn't bring it back. Choose Marmot Ridge and then Larch Knob, and **Larch Knob is shown with Marmot Ridge's ground**, which looks sound. If the reset comes during the report, both maps go blank.

### For the owner to decide

- **Turn ignores a press just after Start digging,** which was in the same place. One was lost at 0.45 seconds by mouse and at 0.35 by touch, which is about two rows. It's Stet's guard against double presses, but README.md says that each quick press is a hairpin. Taps on the mountain all count.
- **With a Russian keyboard layout, P, F, R and D do nothing.** The buttons still work. The keys were emulated.
- **In high-contrast mode (forced colors), the keys to the picture lose their colors.** The samples for the four kinds of step, the hikers' tracks and the four kinds of ground are blank, so nothing says what a red or a blue step is.
- **A buried step can look sound for a moment.** On Old Rattlebones, tap at every eighth row from 8 to 128. Row 111 is red, but with the crew at row 131 it loses that mark for 0.9 seconds, while one more stone rolls to it.
- **Tapping once a second wins three stars on Larch Knob,** with no need to read the slope. Taps at rows 2, 7, 12 and so on score 82%. The best even zigzag that I tried on the other mountains scores from 58% to 70%.

### What was tried

All but the last was on the built site in Chromium, with touch emulated. Nothing else turned up.

- 84 picks of a bend, on maps that were whole or zoomed and dragged, by mouse and by touch. Each chose the closest hairpin.
- Runs of quick presses in real time, a held Space or Enter, keys while the help is open, and muting.
- Turning a phone in mid-climb, and leaving the page and coming Back. The game was paused, and went on to the usual score.
- Each screen by eye at 320 by 568, 667 by 375 and 768 by 1024, and some with a light theme, reduced motion or large text.
- 61 reworks in a row, with no growth in the heap to speak of, and a game of 120 hairpins on a processor slowed four times.
- 1,200 trails through the rules. The stones added up, and every washed-out step had a gully on a hikers' track just above it.
