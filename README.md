# Catching the Marine Snow

This is a web page on which you grow deep-sea coral. Food falls from above as flakes of marine snow,
and coral branches wherever it catches them. Each twig takes flakes that would have reached those
behind it, so fans lean into the current and starve what's in their shadow. Once there's enough
coral, brittle stars crawl in and make their homes on it.

## Grow some coral

The page is written in Stet, whose pages are experimental, and it has only been tried in Chromium.
You need Stet, and Node 22.15 or later. Run this from the project's top:

    stet run --watch

1. Open http://127.0.0.1:8080. A first visit opens in year 25, with a fan and a whip already growing.
2. Click the open water between them. A larva lands below, and the page says "Sea fan 2 has settled."
3. Press "+10 years", and watch it branch. That takes three seconds, where a year usually takes four.
4. Point at a branch to read its recent catch. The Flow, Catch and Age views show the whole reef's
   story, and the logbook below the scene has each colony's figures.
5. Choose Prune and click a twig, so that the snow reaches what was starving behind it.

You can also settle a sea whip or a thicket, drag a stone to bend the current, or pile stones up and
settle a larva on top. From the keyboard, Tab to the water and use the arrows and Enter, or Tab to a
stone and use the left and right arrows. Hold Shift for finer steps.

`stet test` runs the tests, which need Chromium, and `stet prove` proves the claims. `stet release`
writes the site to site/dist.

## The rules

The simulation and the visitor only propose changes, and the reef accepts or refuses each one. It's
proved that a refused larva, move, bud or flake's ending changes nothing in the reef.

A *polyp* is one small mouth. A colony's *foot* is the polyp that was its larva, and a *link* joins a
bud to its parent. A *piece* is one polyp and all that grew from it. A star's *perch* is the polyp of
its home that it sits on. Food is counted in *crumbs*, which are thousandths of a flake.

### Snow

These rules are proved:

- Every flake that has fallen is counted in just one way. One that drifts stays the same flake, and
  one that has ended never comes back.
- A flake leaves just when it's past a side, and settles just when it's in stone or mud. It's only
  caught in open water, by a polyp within 12 mm. The reef refuses any other ending, and the simulation
  never proposes one.
- Each catch is one meal for the polyp that made it. The coral gets no other food but what its larvae
  bring.

It's only tested where a flake drifts, that it ends sooner or later, and whether a polyp in reach does
catch it.

### Food and growth

These rules are proved:

- Every polyp is joined to its colony's foot. As each month ends, every link, in the order that they
  grew, passes a set part of the difference from its richer end to its poorer. So food can cross
  several links in a month, but each colony's total stays as it was. Then each polyp lives on a set
  part of what it has.
- No other food moves between polyps, except in a cut. No polyp is in debt, and all food is saved,
  spent on buds, lived on or cut away.
- The reef accepts a bud just when its spot is free and within reach, and its parent has saved the
  price and is less than 120 links from the foot.
- The parent pays in full, and no other polyp's savings change. The price goes by the parent's
  species, which the bud shares, and by how many links the bud is from the foot.
- No two polyps are ever too close, and none is ever inside stone or mud, however stones move.
- A branch is one unbroken line. A bud carries it on just when it ends at that bud's parent, and
  otherwise starts a new one.
- Only a cut ends a polyp, so a starved one just stops budding.

It's only tested that the part shared is a tenth and the part lived on a fortieth, what the prices
are, that they rise far from the foot, and when and where a polyp tries to bud.

### Larvae and stones

These rules are proved:

- A seabed takes nine colonies at a time. A larva settles just when there's one left, and it lands in
  a free spot with stone or mud below.
- A colony keeps its number, and each larva gets one that its species hasn't had on this reef.
- Coral lives on any stone that lies 1 cm below a colony's foot. It only comes to live on one as its
  larva settles, and that stone then never moves until a cut frees it. No colony is left standing on
  nothing.
- A stone's move is made unless coral lives on it, it would shift by any amount another stone that
  coral lives on, or it would crush coral, which includes wedging a stone in under a colony's foot.
  A refusal gives the first of those reasons that applies.

It's only tested that the hint shows that reason, and that colonies' names and colors follow their
numbers, so that no name is used twice on one seabed.

### Brittle stars

These rules are proved:

- A star can reach a branch of six polyps or more that's no other star's home, if its colony stands
  within a meter along the seabed.
- When a star chooses, no branch that it can reach has a better recent catch than the one that it
  gets, so it moves for any gain, however small. It gets none only if it can reach none, and one that
  chooses from its perch is never left homeless or worse fed.
- A branch's recent catch is the sum of its polyps'. Each grows only by that polyp's own catches, and
  fades each month.
- Only choosing or a cut changes a star's home. Its perch is on that branch, and no two stars share a
  branch.
- Except in a cut, a star moves at most one link at a time, or one short step east or west.

These rules are only tested:

- A recent catch fades by a 24th each month.
- A star with no home climbs down and roams, and chooses within a month. One with a home crawls
  there, and looks again every six years unless it's still on its way. In a full reef, the stars spend
  about a third of their time crawling.
- A star that has dropped or climbed down under an overhang stays there until it crawls out or meets
  a stone, even if its home is on top. Any other star on the seabed goes over the top of the stones,
  and may get onto or off a pile in one step, however high that is. None crawls into stone or mud.

### Cuts

These rules are proved:

- A cut takes one piece, and counts its polyps as cut away. That's a whole colony just when it starts
  at a foot, and it's never part of another colony.
- Every other polyp keeps its place, parent, branch and recent catch. So a side stem stays its own
  branch when the stem above it is cut away.
- Cutting a foot gives back a larva, and frees its stone unless another colony lives on it.
- The piece's savings are split equally among its colony's polyps that are left within 5 cm of the
  polyp that was cut, on any branch, measured in a straight line and before any sway. Each share is
  rounded down to whole crumbs, and the rest is counted as cut away.
- No other polyp's savings change, and none has less than before. So another colony gets nothing,
  however near it is, and a cut foot passes nothing on.
- A cut makes no food and loses none. No other account of food or flakes changes, so the flakes that
  the piece caught stay counted.
- The amount that's worked out for the hint is what cutting that piece at that moment passes on.
- A star on the piece lands on the first stone or mud straight below it, and no other star moves or
  goes. None is left higher than it was, put inside stone or mud, or left on coral that's gone.
- A star loses its home just when its perch is cut away, or its branch is left too short to be a home.

These rules are only tested:

- The piece is seen to sink and fade, but it's gone at once, and stops slowing the water.
- The food arrives at once, even in a pause, and is then ordinary savings, which bring a flush of
  shoots. A polyp that's left at the end of its branch grows as any tip does.
- While a piece is marked, the hint gives its polyps, the homes that would be lost and the flakes'
  worth that would be passed on. It keeps up as time passes, and fits a phone.
- The hint rounds that food to the nearest tenth, with halves rounded up. It says that no food would
  be passed on only if not one crumb would, so under 50 crumbs shows as 0.0.
- Only a few totals are kept of what's been cut, so a pruned reef runs as fast and saves as small as
  any other of its size.

### Undo, skipping and starting over

These rules are proved:

- Undo takes the whole sea back to just before the latest larva or cut, so it takes back a larva's
  number and name too.
- Undo is withdrawn for good once a stone really moves, a different current is chosen, a skip starts
  or two years pass. It stays through a refused move or larva, or choosing the same current again.
- A skip's end is set ten years after its press, and no step of the skip goes past it. Only stopping
  the skip changes that end, and neither Undo nor a press during the skip does.
- "New seabed" replaces the seabed only once the visitor has said yes in a dialog. That proof rests on
  Stet's experimental model of a page.

These rules are only tested:

- Undo is offered for six seconds, or for as long as the pointer or the focus rests on it, though
  that doesn't keep it from being withdrawn. It stays through a change of view, tool or pace.
- A skip plays out to its end unless Pause, Play or Fast stops it. Meanwhile, "+10 years" keeps the
  focus but is unavailable.
- A larva or a cut during a skip can be undone too. The skip then carries on from that moment to the
  year where it would have ended, or where it was stopped.
- Another reef that takes this one's place withdraws Undo and stops a skip.
- "New seabed" starts from nothing. It asks even if there's no coral, and Cancel leaves everything as
  it was.

### The controls

These rules are all only tested:

- While Prune is chosen, nothing settles a larva. Choosing a species puts it down, even with no larvae
  left. Stones can still be dragged, but coral comes first where they overlap.
- With Prune, pointing at a polyp marks its piece. The mark stays on that polyp as it sways, until the
  pointer moves. Enter cuts just the marked piece, and open water cuts nothing. A double click or a
  held key makes one cut.
- A click cuts the piece that was marked as the button went down, and the mark stays there until the
  button is let go. A press cuts nothing if nothing was marked, or once the pointer has strayed more
  than 26 mm, even if it comes back. Nor does it if the keys had marked a piece somewhere else.
- With a finger or a pen, a tap marks, and a second within 26 mm of the first cuts what the first
  marked. A tap anywhere else moves the mark.
- A press on a stone moves nothing until the pointer has gone more than 5 pixels sideways from where
  it went down. From then on it's a drag, even back at that place.
- Outside a drag, the hint and a stone's flow lines follow whichever was used last, the pointer or the
  keys. Leaving the tab and coming back counts as neither, and pointing doesn't move the focus. A
  place that either has aimed at in the water stays aimed at while the other is busy outside the
  scene.
- Just after a larva settles, the hint doesn't say that there's no room until the pointer moves.
- On an upright touch screen from 360 pixels wide, the controls take no more than three rows. Every
  one is in view with its name, and is at least 32 pixels each way.
- The page opens paused for someone who has asked for less motion.

### Saving

A saved reef is checked as it's loaded against each rule about how a reef stands: its spacing, each
polyp's descent, the colonies' numbers, the accounts of flakes and food, and the stars' homes. That
can't check its past, such as which polyp made a catch, what a cut took, or whether a star chose well.

These rules are only tested:

- A saved reef that breaks a rule isn't loaded. The page says so, and keeps its text under the key
  `marine-snow.unread`. Older saves still load, with the same names for their colonies.
- The reef is saved in the browser, and stands still between visits. What the visitor does is saved at
  once, and growth every eight seconds. A save that fails is tried again.
- If the reef is growing in two windows, the one that saves first carries on and the other pauses.
  Anything that's done in the paused one is kept, at the cost of what the other had grown since it
  last saved.

## Where the proofs stop

- They don't limit how far up or down a crawling star steps, nor how a moved stone lifts or drops one.
- They take some things from the code on trust: its constants, its sums for distance and for the shape
  of stones and mud, where a larva lands, and where stones come to rest. Those are only tested, and so
  are the current, the drawing, its sway and the figures on the page.
- The reef's proofs follow one reef as it changes. Undo, "New seabed" and loading put another in its
  place.
- No proof rules out a panic, or a call that never ends.

## Known limits

- Coral stops at an unseen ceiling, so it has little room on a tall pile.
- A cut low on a fan may stay bare.
- Undo's two years pass in about two seconds on Fast, and sooner in a skip.
- While the water has the focus, Space uses the tool even if the scene is scrolled out of sight.
- After a larva settles in a pause, the Age view may keep old colors until the view is changed.
- If the browser's graphics restart, the page needs a reload.
- A browser that's killed may lose the last minute, and two windows that save in the same instant may
  lose one change.

## The code

All of it is in site/src. Start with reef.stet for the rules, or with press.stet to follow a click.

| Part | Files |
|-|-|
| The rules | reef, which joins seabed, coral, piece, larder, snow, stars, branches, species and space |
| What a cut has to do, for claims alone | cut_rules |
| The simulation | sea, with current, drift, growth, neighborhood and opening |
| Undo and skipping | timeline, and undo for the message that offers it |
| What's worked out for show | census, lens and sway |
| The sea on show, and saving it | visit and keeping |
| The visitor's input | attention for "pointer or keys", press for presses, and pointing for positions |
| The tools | hand for the choice and the aim, with larva, prune and shifting |
| The views | app, scene, toolbar, hint and logbook |
| The drawing | film, and paint/ |

A file's tests are beside it, except that Prune's are in pruning/. The page's tests share
helpers.tests, and piece.tests has a slow model of a cut.

The page uses Stet's look, icons, data table, dialog, toasts and tooltips. It leaves out
extra/zoomable, since a drag and a click in the scene already move a stone, settle a larva or cut,
so a narrow window scrolls instead. It leaves out widgets/shortcuts, since its only keys belong to
the control that has the focus.
