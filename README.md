# Catching the Marine Snow

A web page on which deep-sea coral grows wherever it catches falling food. Each twig takes flakes
that would have reached those behind it, so fans lean into the current and starve what's in their
shadow. Once there's enough coral, brittle stars crawl in and make their homes on it.

- **Click the water** to settle a larva below: a sea fan, a sea whip or a thicket.
- **Drag a stone** to bend the current, or pile stones up and settle a larva on top.
- **Point at a branch** for its recent catch. The Flow, Catch and Age views show the whole reef's story.
- **Prune** to cut coral back, and see the snow reach what was starving.
- **Let time pass.** A year takes four seconds, and "+10 years" takes three.

From the keyboard, Tab to the water and use the arrows and Enter to settle or to prune, or Tab to a
stone and use the left and right arrows. Hold Shift for finer steps. The logbook below the scene has
each colony's figures.

    stet run --watch    # serves it at http://127.0.0.1:8080, and needs Node 22.15 or later
    stet test           # the page tests need Chromium
    stet prove
    stet release        # writes the site to site/dist

It's written in Stet, whose pages are experimental. It has only been tried in Chromium.

## The rules

The simulation and the visitor only propose changes. The reef (site/src/reef.stet) accepts or refuses
each one, and most of these proofs are about the reef. A colony's *foot* is the polyp that was its
larva, a *link* joins a bud to its parent, and a star's *perch* is the polyp of its home that it sits on.

**Each flake is caught once, settles or leaves.** It's proved that:

- Every flake that has fallen is counted in just one way. One that drifts stays the same flake, and one
  that has ended never comes back.
- A flake leaves just when it's past a side, and settles just when it's in stone or mud. It's only
  caught in open water, by a polyp within reach. The reef refuses any other ending, and the simulation
  never proposes one.
- The coral gets one meal for each catch, and no other food but what its larvae bring.

Only tested: a flake's path, that it ends sooner or later, and whether a polyp in reach does catch it.

**Food is shared only along connected branches.** It's proved that:

- A flake feeds the polyp that caught it, and every polyp is joined to its colony's foot.
- As each month ends, every link in turn passes a set part of the difference from its richer end to its
  poorer. That leaves each colony's total as it was. Then each polyp lives on a set part of what it has.
- No other food moves between polyps, except what a cut passes on, which stays in its colony.
- No polyp is in debt, and all food is saved, spent on buds, lived on or cut away.

Only tested: that the part shared is a tenth, and the part lived on a fortieth.

**A polyp buds only into free space, after saving enough.** It's proved that:

- The reef accepts a bud just when its spot is free and within reach, and its parent has saved the price
  and is less than 120 links from the foot.
- The parent pays in full, and no other polyp's savings change. The price goes by the parent's species,
  which the bud shares, and by how many links the bud is from the foot.
- No two polyps are ever too close, and none is ever inside stone or mud, however the stones are moved.

Only tested: the prices, and when and where a polyp tries to bud.

**Brittle stars choose the reachable branch with the best recent catch.** It's proved that:

- When a star chooses, no branch that it can reach has a better recent catch than the one that it gets.
  It gets none only if it can reach none.
- A branch's recent catch is the sum of its polyps'. Each grows only by that polyp's own catches, and
  fades each month.
- A branch is one unbroken line. A bud carries it on just when it ended at that bud's parent.
- Only choosing or a cut changes a star's home. Its perch is on that branch, and no two stars share a
  branch. A star that chooses from its perch is never left homeless or worse fed.
- Except in a cut, a star moves at most one link at a time, or one short step east or west.

Only tested: how fast a catch fades, when a star looks for a home, and that it does crawl there, or
climb down if it has none.

**A cut takes just its piece.** It's proved that:

- A cut takes one polyp and all that grew from it, and counts them as cut away. That's a whole colony
  just when the polyp is a foot, and it's never part of another colony.
- Every other polyp keeps its place, parent, branch and recent catch, and is still joined to its foot.
- Cutting a foot gives back a larva, and frees its stone unless another colony lives on it.
- A star on the piece lands on the first stone or mud straight below it, and no other star moves or
  goes. A cut leaves no star higher than it was, and puts none inside stone or mud.
- A star loses its home just when its perch is cut away, or its branch is left with fewer than six
  polyps. None is left on coral that's gone.

Only tested: that the piece which is cut is the one that was marked, and the hint's counts of polyps and
homes. So is what follows: the piece stops slowing the water, the rest grows back, and a save stays small.

**A cut makes no food and loses none.** It's proved that:

- The piece's savings are split equally, rounding down, among its colony's polyps that are left within
  5 cm. No other polyp's savings change, and none has less than before.
- What's passed on and what's counted as cut away add up to just what the piece had saved. No other
  account of food or flakes changes.
- The amount that's worked out for the hint is what cutting that piece at that moment passes on.

Only tested: that the hint shows that amount to a tenth of a flake, keeps up as time passes and fits a
phone, and that the food brings a flush of shoots.

**Larvae and stones.** It's proved that:

- A larva settles just when there's one left, and it lands in a free spot with stone or mud below.
- A colony keeps its number, and each larva gets one that its species hasn't had on this reef. The
  names and colors that follow from those numbers are only tested.
- A stone's move is made unless one of the three reasons under "Choices and limits" applies, and a
  refusal gives the first.
- No colony is left standing on nothing, and a stone never moves while coral lives on it. Coral only
  comes to live on a stone as its larva settles, and never because a stone was moved.
- Only a cut ends a polyp or frees a stone.
- Whatever the reef refuses, be it a larva, a move, a bud or a flake's ending, changes nothing in it.

**Undo, skipping (site/src/timeline.stet) and "New seabed".** It's proved that:

- Undo goes back to the sea just as it was before the latest larva or cut.
- It's withdrawn for good once a stone moves, the current is changed, a skip starts or two years pass,
  so it never takes back any of those. It stays through a refused move or larva, or choosing the same
  current again.
- A skip's end is set ten years after its press, and no step of the skip goes past it. Only stopping
  the skip changes that end, and neither Undo nor a press during the skip does.
- "New seabed" replaces the seabed only once the visitor has said yes in a dialog. That proof rests on
  Stet's experimental model of a page.

**Where the proofs stop.**

- They limit how far east or west a crawling star steps, but not how far up or down, nor how a moved
  stone lifts or drops one. That a crawling star stays under an overhang, and out of stone and mud, is
  only tested.
- They take some things from the code on trust: its constants, its sums for distance and for the shape
  of stones and mud, where a larva lands, and where stones come to rest. Those are only tested.
- So are the current, the drawing and its sway, the figures, the saving and the controls. That includes
  what a press cuts or moves, what the hint follows, when Undo's message comes and goes, that a skip
  plays out to its end, and the focus.
- The reef's proofs follow one reef as it changes. Undo, "New seabed" and loading put another in its
  place.
- No proof rules out a panic, or a call that never ends.

**Checked on loading.** A saved reef is checked against each rule about how a reef stands: its
spacing, each polyp's descent, the colonies' numbers, the accounts of flakes and food, and the stars'
homes. One that breaks any isn't loaded, and the page says so and keeps its text under the key
`marine-snow.unread`. That can't check its past, such as which polyp made a catch, what a cut took,
or whether a star chose well.

## Choices and limits

- A first visit opens in year 25, with a fan and a whip already growing. A seabed takes nine colonies
  at a time.
- "New seabed" starts from nothing. It always asks first, even if there's no coral, and Cancel leaves
  everything as it was.
- A bud carries on its parent's branch if the parent is at the end of it, and otherwise starts a new
  one. No polyp ever changes branch, so a side stem stays one when the stem above it is cut away.
- A star can reach a branch of six polyps or more that's no other star's home, if its colony stands
  within a meter along the seabed. A recent catch fades by a 24th each month. A housed star looks
  again every six years, unless it's still on its way there. It goes to the best branch for any gain,
  however small, so in a full reef the stars spend about a third of their time crawling.
- A star that has dropped or climbed down under an overhang stays there until it crawls out or meets
  a stone, even if its home is on top. Any other star on the seabed goes over the top of the stones.
  A crawling star may get onto or off a pile in one step, however high that is.
- A polyp can catch a flake within 12 mm. Links share in the order that they grew, so in one month
  a little food can pass along several, though only ever along links.
- Buds cost more far from a colony's foot, and polyps live on a part of their savings. A starved
  polyp stops budding, but only a cut ends it.
- Coral lives on any stone that lies 1 cm below a colony's foot. A stone can't be moved if coral
  lives on it, if that would shift by any amount another stone that coral lives on, or if that would
  crush coral, which includes wedging another stone in under a colony's foot. The hint gives the
  first of those reasons that applies.
- A press on a stone moves nothing until the pointer has gone more than 5 pixels sideways from where
  it went down. From then on it's a drag, even back at that place.
- Outside a drag, the hint and a stone's flow lines follow whichever was used last, the pointer or the
  keys. Leaving the tab and coming back counts as neither, and pointing doesn't move the focus. A place
  that either has aimed at in the water stays aimed at while the other is busy outside the scene.
- Just after a larva settles, the hint doesn't say that there's no room until the pointer moves.
- Undo takes the whole sea back to the moment before the latest larva or cut. It's offered for six
  seconds, or for as long as the pointer or the focus rests on it, and another larva or cut replaces
  it with its own.
- Wherever the pointer and the focus are, Undo is withdrawn for good once a stone really moves, a
  different current is chosen, a skip begins, two years have passed in the sea, or another reef takes
  this one's place. It stays through a refused move or larva, choosing the same current again, and a
  change of view, tool or pace.
- During a skip, "+10 years" keeps the focus but is unavailable, and pressing it does nothing. Pause,
  Play and Fast stop the skip, and so does another reef that takes this one's place.
- A larva or a cut during a skip can be undone too. The skip then carries on from that moment to
  the year where it would have ended, or where it was stopped.
- The reef is saved in the browser, and stands still between visits. What the visitor does is saved
  at once, and growth every eight seconds. A save that fails is tried again. A browser that's killed
  may lose the last minute.
- If it's growing in two windows, the one that saves first carries on and the other pauses. Anything
  that's done in the paused one is kept, at the cost of what the other had grown since it last saved.
  Two windows that save in the same instant may lose one change.
- On an upright touch screen from 360 pixels wide, the controls take no more than three rows. Every
  one is in view with its name, and is at least 32 pixels each way.
- The page opens paused for someone who has asked for less motion.

### Pruning

A cut is the one way that a polyp ends, a stone comes free or a star falls off coral. For everything
else, those promises are as strong as they were before there was pruning.

- While Prune is chosen, nothing settles a larva. Choosing a species puts it down, even with no
  larvae left. Stones can still be dragged, but coral comes first where they overlap.
- Pointing at a polyp marks a piece, which is that polyp and all that grew from it. The mark stays on
  that polyp as it sways, until the pointer moves. A click or Enter cuts just the marked piece, and a
  double click or a held key makes one cut. Open water cuts nothing.
- A click cuts the piece that was marked as the button went down, and the mark stays there until the
  button is let go. A press cuts nothing if nothing was marked, or once the pointer has strayed more
  than 26 mm, even if it comes back. Nor does it if the keys had marked a piece somewhere else.
- With a finger or a pen, a tap marks, and a second within 26 mm of the first cuts what the first
  marked. A tap anywhere else moves the mark.
- The piece is seen to sink and fade, but it's gone at once, and the flakes that it caught stay
  counted. Every other polyp keeps its place, branch and recent catch. One that's left at the end of
  its branch grows as any tip does.
- The piece's savings are split equally among the polyps of its colony that are left no more than
  5 cm from the one that was pointed at, in a straight line and before any sway. They may be on any of
  its branches. Each share is rounded down to whole crumbs, which are thousandths of a flake, and the
  rest is counted as cut away. The food arrives at once, even in a pause, and is then ordinary savings.
- No other colony gets any of that food, however near it is, so a cut foot passes nothing on.
- While a piece is marked, the hint says how many flakes' worth would be passed on, to the nearest
  tenth, with halves rounded up. It says that no food would be only if not one crumb would, so under
  50 crumbs shows as 0.0.
- Cutting a foot removes the colony, gives back a larva, and frees its stone unless other coral holds
  it. Other colonies keep their names and colors, and no name is used twice on one seabed, though
  Undo takes back a larva's name along with the larva.
- A star on the piece drops straight down to the first stone or mud. A star loses its home just when
  its perch is cut away or its branch is left with fewer than six polyps, and chooses again within a
  month. For as long as it has no home, it climbs down and roams.
- Only a few totals are kept of what's been cut, so a reef runs as fast and saves as small as any
  other of its size. Saves from before pruning still load, with the same names.

## Known limits

- Coral stops at an unseen ceiling, so it has little room on a tall pile.
- A cut low on a fan may stay bare.
- Undo's two years pass in about two seconds on Fast, and sooner in a skip.
- While the water has the focus, Space uses the tool even if the scene is scrolled out of sight.
- After a larva settles in a pause, the Age view may keep old colors until the view is changed.
- If the browser's graphics restart, the page needs a reload.

## The code

All of it is in site/src, with each file's tests beside it. piece.tests has a slow model of a cut, and
the tests in pruning/ try the tool on the page.

| Part | Files |
|-|-|
| The rules | reef, which joins seabed, coral, piece, larder, snow, stars, branches, species and space |
| The simulation | sea, with current, drift, growth, neighborhood and opening |
| Undo and skipping | timeline |
| What's worked out for show | census, lens and sway |
| The page's state | visit, hand, grip, attention and keeping |
| The views | app, scene, toolbar, hint and logbook |
| The drawing | film, and paint/ |

The page uses Stet's look, icons, data table, dialog, toasts and tooltips. It leaves out
extra/zoomable, since a drag and a click in the scene already move a stone, settle a larva or cut,
so a narrow window scrolls instead. It leaves out widgets/shortcuts, since its only keys belong to
the control that has the focus.
