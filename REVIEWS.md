# Reviews

## 2027-01-09, at 1035be0

### Bugs

1. **In a small, squarish window, the chosen bend's buttons are below the fold.** It's minor, since scrolling reaches them.
   - Input: in a window of 640 by 640, tap at rows 8, 16 and 25 on Larch Knob, and go on to the report.
   - Right answer: Lower bend, Higher bend and Dig this bend again are in view. README.md says that "in any window of at least 640 by 360 … the score and the chosen bend's buttons show without scrolling".
   - What it did: none of the three shows. The first two begin 641 pixels down, and Dig this bend again runs from 681 to 713. At 700 by 700, that button is cut in half. It's cut or hidden in every window tried that's from 640 to 712 tall and no wider than it's tall, on a reworked trail's report too.

### For the owner to decide

- **One damaged trail costs every mountain's best.** With 62% saved on both Larch Knob and Marmot Ridge, take one column off Marmot Ridge's saved line, and reload. No score is listed, and nothing says why. The next climb then saves 51% as Larch Knob's best. The old text survives only under the storage key `logbook.unread`. README.md names this, and I could cause it only by editing the storage.
- **A saved score that's higher than its line earns keeps better trails out.** With the 48% line saved as 70%, a 62% trail isn't kept. The trailhead lists 70%, and Rework best trail opens at 48%. README.md names this. A later change to the rules could bring it about for any player.
- **A slow second press lands on another button.** A quick double press is dropped, but one 0.6 seconds later isn't.
  - At 390 by 844, Skip to the end gives way to Next mountain. At 1280 by 800, its top edge gives way to Keep the old trail. Either throws away the new trail before its report has been read, unless it's the best.
  - The right end of Start digging gives way to Finish on the dashed line, which ends the climb. R starts over.
- **At 375 by 553 and 568 by 320, Finish is in view and Turn isn't,** though the ticket keeps Turn as the main button. README.md names this, and tapping the mountain still turns.
- **Where scrollbars take up room, the report gets a sideways one,** as at 1280 by 720 and 1440 by 800. It spills by 11 pixels, and nothing is cut off.

### What was tried

All of it was on the built site in Chromium, with touch emulated. Nothing else turned up.

- 389 random games on the five mountains, with piled-up taps, pauses, starting over, picking bends, reworks of reworks, finishing by key and by button, going back and reloading. Their hairpins, saved lines, best scores and comparisons matched a separate model, and nothing panicked.
- The same trails, dug in one go by a native build of the rules, had the page's counts of steps and stones. There, none of 108,188 stones went uphill, and each of 138,892 shortcuts was cheaper to its hiker.
- The report in some 300 sizes of window, with and without scrollbars, and the Finish button in 340.
- Two tabs climbing at once, storage that's full or blocked, double presses, a tap in the top row, a capital F and Ctrl+F.
