# Reviews

## 2027-01-09, of 8ea2525

Two small bugs, both in what's shown. Neither touches the food, the growth or the save. Places are in
millimeters, and each case starts from a first visit, paused in year 25.

### Bugs

**1. After a stone has been used, pointing at a branch can stop giving its catch.**

- Input: with the mouse, drag stone 5 a little way. Go to another tab and come back. Point at the fan
  at (703, 882), and then at the whip. Or, with no second tab, Tab to a stone and then point at a branch.
- Right answer: "Sea fan 1: this branch has 21 polyps, and a recent catch of 11.9 flakes…", as it says
  before the change of tab. README.md says "Point at a branch for its recent catch".
- Seen: the branch lights up, but the hint says "Drag the stone to bend the current…" on both colonies,
  and the flow lines show in the Natural view. After Tab to stone 1 it says "Coral has taken hold on
  that stone, so it stays." A click on the branch cleared that.

**2. A star that's cut from under an overhanging stone flies up.**

- Input: cut both colonies at their feet, and settle a whip at x = 2500. Play until a star is on it,
  which was in year 30 at (2500, 1339), and pause. Drag stones 6, 2 and 1 to x = 2650, in that order,
  so that the largest overhangs the whip. Cut the whip's foot.
- Right answer: the star lands on the mud below, at (2500, 1404). README.md says "A star on the piece
  drops straight down to the seabed", and called that proved.
- Seen: it rises 29 cm, through the stone, and sits on top of it at (2500, 1053).
- Likewise, README.md says that only a cut makes a star jump. But by the heights at which a star is
  drawn, one 12 mm step off the first visit's pile, at x = 1602, takes it 12 cm down.

### For the owner to decide

README.md allows each of these, or doesn't rule it out.

- **A cut can be hard to take back.** Undo lasted 1.9 s on Fast, and 0.5 s during a skip, even for a
  whole colony. After a cut at (639, 1245), the mark moves to the fan's foot. A second click 0.6 s later,
  without moving, cut that too, and Undo then brought back only the foot.
- **A press on open water can end in a cut.** With Prune, pressing at (1150, 600) and letting go at
  (640, 1230) cut 463 polyps.
- **Pruning is hard on a small phone.** At 360 x 640 with touch, the scene is 454 px wide, so the second
  tap has to land within 4 px. One that was 5 px off moved the mark. The hint wholly hides a marked larva
  on the mud, and Undo's message covers the middle of the fan.
- **A second window can undo a decade without a word.** With both paused, "+10 years" in one reached
  year 35. Choosing a current in the other just afterward put both back to year 25.
- **Another colony gets nothing from a cut,** which is README.md's open question. Cutting the whip's
  foot threw away 148,761 crumbs, and a larva 4 cm away got none.
- **Coral stops at an unseen ceiling,** which README.md doesn't mention. In 30 years a whip grew 116
  polyps on a pile of three stones, and 28 on a pile of six.

Also noticed: a stone at the east edge gives a wide window's scene a scrollbar, and at 1920 x 700 the
Up key takes the pointer out of sight above the scene.

### Tried, and found right

On the built page in Chromium, with a mouse, keys and emulated touch:

- Fifty cuts in a reef of 3,974 polyps and 12 stars, against a model written for this review. Every
  polyp's savings, the food cut away and the hint's three figures matched. Undo and a reload were exact.
  That reef loaded in 0.3 s, and skipped a decade in 3.2 s.
- The ticket's case 6, which gave 125 polyps. A held Enter, a double click on Undo, and Escape and Enter
  in the "New seabed" dialog.
- Saves from three earlier versions (742068e, dc4eb55 and 1e1bd4a), a save cut short, full storage, and
  a cut in one of two running windows.
- Some 880 random steps, with reloads, which gave no panic and no unreadable save.

Not tried: a real phone, a pen, a screen reader, or any other browser.
