# Reviews

## 2027-01-09, of 8ea2525

Two small bugs, both in what's shown. Neither touches the food, the growth or the save. Places are in
millimeters, and each case starts from a first visit, paused in year 25.

### Bugs

**1. After a stone has been used, pointing at a branch can stop giving its catch.**

- Input: with the mouse, drag stone 5 a little way. Go to another tab and come back. Point at the fan
  at (703, 882), and then at the whip. Or, with no second tab, Tab to a stone and then point at a branch.
- Right answer: "Sea fan 1: this branch has 21 polyps, and a recent catch of 11.9 flakes…", as it says
  before the change of tab. README.md says "Point at a branch for its recent catch".
- Seen: the branch lights up, but the hint says "Drag the stone to bend the current…" on both colonies,
  and the flow lines show in the Natural view. After Tab to stone 1 it says "Coral has taken hold on
  that stone, so it stays." A click on the branch cleared that.

**2. A star that's cut from under an overhanging stone flies up.**

- Input: cut both colonies at their feet, and settle a whip at x = 2500. Play until a star is on it,
  which was in year 30 at (2500, 1339), and pause. Drag stones 6, 2 and 1 to x = 2650, in that order,
  so that the largest overhangs the whip. Cut the whip's foot.
- Right answer: the star lands on the mud below, at (2500, 1404). README.md says "A star on the piece
  drops straight down to the seabed", and called that proved.
- Seen: it rises 29 cm, through the stone, and sits on top of it at (2500, 1053).
- Likewise, README.md says that only a cut makes a star jump. But by the heights at which a star is
  drawn, one 12 mm step off the first visit's pile, at x = 1602, takes it 12 cm down.

### For the owner to decide

README.md allows each of these, or doesn't rule it out.

- **A cut can be hard to take back.** Undo lasted 1.9 s on Fast, and 0.5 s during a skip, even for a
  whole colony. After a cut at (639, 1245), the mark moves to the fan's foot. A second click 0.6 s later,
  without moving, cut that too, and Undo then brought back only the foot.
- **A press on open water can end in a cut.** With Prune, pressing at (1150, 600) and letting go at
  (640, 1230) cut 463 polyps.
- **Pruning is hard on a small phone.** At 360 x 640 with touch, the scene is 454 px wide, so the second
  tap has to land within 4 px. One that was 5 px off moved the mark. The hint wholly hides a marked larva
  on the mud, and Undo's message covers the middle of the fan.
- **A second window can undo a decade without a word.** With both paused, "+10 years" in one reached
  year 35. Choosing a current in the other just afterward put both back to year 25.
- **Another colony gets nothing from a cut,** which is README.md's open question. Cutting the whip's
  foot threw away 148,761 crumbs, and a larva 4 cm away got none.
- **Coral stops at an unseen ceiling,** which README.md doesn't mention. In 30 years a whip grew 116
  polyps on a pile of three stones, and 28 on a pile of six.

Also noticed: a stone at the east edge gives a wide window's scene a scrollbar, and at 1920 x 700 the
Up key takes the pointer out of sight above the scene.

### Tried, and found right

On the built page in Chromium, with a mouse, keys and emulated touch:

- Fifty cuts in a reef of 3,974 polyps and 12 stars, against a model written for this review. Every
  polyp's savings, the food cut away and the hint's three figures matched. Undo and a reload were exact.
  That reef loaded in 0.3 s, and skipped a decade in 3.2 s.
- The ticket's case 6, which gave 125 polyps. A held Enter, a double click on Undo, and Escape and Enter
  in the "New seabed" dialog.
- Saves from three earlier versions (742068e, dc4eb55 and 1e1bd4a), a save cut short, full storage, and
  a cut in one of two running windows.
- Some 880 random steps, with reloads, which gave no panic and no unreadable save.

Not tried: a real phone, a pen, a screen reader, or any other browser.

## 2027-01-09, a second review, of c9a26c1

This one looked where the first didn't: the drawing, the stones, the logbook, the stars' choices, long
runs and the browser's own upsets. It found two more bugs, both in what's shown, and nothing wrong with
the food or the save. The code hasn't changed, so the two above still stand. Cases start as above.

### Bugs

**1. After the browser's graphics restart, the snow, stones and seabed don't come back.**

- Input: with the page open, have Chromium's graphics process restart, as it does when a driver resets.
  I sent `Browser.crashGpuProcess` over the DevTools protocol, with the canvas accelerated by
  `--enable-gpu --ignore-gpu-blocklist --enable-gpu-rasterization --use-gl=angle --use-angle=swiftshader
  --enable-unsafe-swiftshader`.
- Right answer: the same scene as before, once the browser has restored the canvas, which it did.
- Seen: in a pause, two stars on black and nothing else, under a heading that says "601 polyps". In
  play, the coral comes back, but it and the stars smear into solid shapes. The water, snow, mud and
  stones were still missing 30 s later, and nothing says why. That happened in all three tries, one of
  them with the tab hidden. A reload or a change of the window's width cures it, and the reef is unharmed.

**2. In a pause, a new larva makes the Age view give other coral the wrong age.**

- Input: cut both colonies at their feet. Drag stones 3, 1, 5, 4, 2 and 6 to x = 1300, in that order,
  and settle a whip on top, where it soon stops growing. Press "+10 years" six times, and choose Age.
  My legend ran from year 25 to year 49. Still paused, settle a larva at x = 2200.
- Right answer: the legend now ends at year 85, so the whip's newest tip, from year 49, is purple.
  That's how it's drawn after choosing Natural and then Age again.
- Seen: the legend changes, but the whip keeps its colors. That tip is yellow, which the legend gives
  as year 85. It's only noticeable when nothing has budded for some years.

### For the owner to decide

- **On a touch screen 393 px wide or less, the controls take five rows.** toolbar.css means them to
  take three, as they do with a mouse or at 412 px. At 390 x 664 they have 381 px and the scene 283.
  The hint then covers most of every stone on the mud, and in the Catch view a ten-year-old fan there
  can hardly be seen. That's also why the first review found the scene so small.
- **A click that slips by one pixel turns a pile over.** Press the lower stone of the first visit's
  pile, move 1 px down and let go. It jumps on top of the other, and a larva's Undo is withdrawn. A
  finger that starts there to scroll the page does the same to the pile, and a stone's move has no Undo.
- **Space can settle a larva out of sight.** After a click on the water, scroll down to the logbook and
  press Space twice to read on. The page doesn't move, and a fan settles at x = 1200, with only Undo's
  message to show for it. While the water has the focus, it also takes Alt+Left, the browser's Back.
- **A cut low on a fan may never grow back,** though the logbook says that "the rest grows into the
  gap". Cutting 40 polyps at (670, 1227) passed on 12.4 flakes, and 30 years later there wasn't one new
  polyp within 10 cm. Cutting 92 at (655, 1221) gave seven.
- **A larva right beside a stone may never get going.** At x = 1820 or 1823, by stone 5, 21 of 180 had
  five polyps or fewer after 40 years. At x = 1800 or 1150, none of 180 did.

Also noticed: "Save a picture" includes a finger's green pruning mark, and with forced colors the
legend's shades are one blank bar.

### Tried, and found right

On the release build in Chromium:

- Nine colonies for 600 years, in the Catch view. The heap stayed near 8 MB and the save under 0.6 MB,
  a skip still took 3.2 s, and a reload gave the same logbook. With the processor slowed six times,
  that reef skipped a decade in 6 s.
- That reef month by month for 20 more years, against sums written for this review. All 39 of the stars'
  choices were the best in reach, and the accounts of flakes and food balanced every month. At the end,
  no polyp was crowded or in a stone, and every figure in the colonies' table matched.
- Sorting the table while time passes, and names past "Sea fan 9". Pruning, settling and dragging with
  the page or the scene scrolled. A right click in a drag, Undo by F8, and Undo after six refused larvae.
- Going Back to the page after another window had changed the reef. Blocked storage, which is reported,
  and two unreadable saves in turn, which are both kept.

In tests of the simulation that weren't committed: each species at 22 places, 141 large cuts, and 2,400
moves of stones on 60 seabeds. None panicked, and no pile left a place where a larva was refused.

Not tried: a real phone or graphics card, a screen reader, or any other browser.
