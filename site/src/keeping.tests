import test_tabs
import test_tabs { BrowserTab, css, wait }
import ./helpers {
  click_at, force_save, hover_at, open_page, save_in_another_window, saved_reef, saved_text,
  text_of,
}
import ./space { Spot }

with test_tabs

test "the reef is just as it was left after a reload" {
  set_time_limit(120s)
  tab = open_page()
  tab.click("Eastward")
  click_at(tab, Spot { x: 1150, y: 600 })
  tab.press_in("Stone 5", "left")
  (logbook, stone) = (text_of(tab, ".logbook"), tab.attribute("Stone 5", "aria-valuenow"))
  tab.reload()
  expect tab.is_visible("6 larvae to settle")
    and tab.attribute("Eastward", "aria-pressed") == "true"
  expect text_of(tab, ".logbook") == logbook and tab.attribute("Stone 5", "aria-valuenow") == stone
}

const unread_notice = "Your saved reef couldn't be read, so this is a fresh one."

test "a saved reef that breaks a rule is set aside for a fresh one" {
  set_time_limit(120s)
  tab = open_page()
  click_at(tab, Spot { x: 1150, y: 600 })
  tab.hide()
  saved = saved_text(tab)
  expect saved.contains(`"caught":`)
  tab.store(:local, "marine-snow", saved.replace(`"caught":`, `"caught":1`), is_heard: false)
  tab.show()
  tab.reload()
  expect tab.is_visible("7 larvae to settle") and text_of(tab, ".year") == "Year 25"
  expect tab.is_visible(unread_notice)
}

test "a second window follows the first, and doesn't overwrite it" {
  set_time_limit(120s)
  first = open_page(is_playing: true)
  click_at(first, Spot { x: 1150, y: 600 })
  wait(4s)
  second = open_page(is_playing: true)
  wait(3s)
  expect second.is_visible("6 larvae to settle")
    and second.attribute("Pause", "aria-pressed") == "true"
  expect second.is_visible("This reef is growing in another window, so it's paused here.")
}

test "a larva that's settled in one window isn't lost when the other saves" {
  set_time_limit(120s)
  first = open_page(is_playing: true)
  wait(3s)
  second = open_page()
  click_at(second, Spot { x: 1150, y: 600 })
  wait(5s)
  expect first.is_visible("6 larvae to settle") and second.is_visible("6 larvae to settle")
}

type Deed = settle | undo | drag | nudge | turn_tide | start_over | play | skip

// No time passes between the last change that this makes and its return.
fn carry_out(tab: BrowserTab, deed: Deed) {
  match deed {
    :settle => tab.click("Settle a larva")
    :undo => {
      click_at(tab, Spot { x: 1150, y: 600 })
      tab.click("Undo")
    }
    :drag => {
      tab.hover("Stone 5")
      tab.pointer_down()
      hover_at(tab, Spot { x: 1150, y: 900 })
    }
    :nudge => tab.press_in("Stone 5", "left")
    :turn_tide => tab.click("Eastward")
    :start_over => {
      tab.click("New seabed")
      tab.click("Start over")
    }
    :play => tab.click("Play")
    :skip => tab.click("+10 years")
  }
}

// Everything on show that a deed can change.
fn doings(tab: BrowserTab) -> (Text, Text?, Text?, Text?, Bool) {
  (
    text_of(tab, "legend"),
    tab.attribute("Stone 5", "aria-valuenow"),
    tab.attribute("Eastward", "aria-pressed"),
    tab.attribute("Pause", "aria-pressed"),
    tab.is_disabled("+10 years"),
  )
}

// What another window might save. It has eight larvae left, as no reef in these tests has.
fn other_windows_save() -> Text {
  var sea = opening.bare_sea(1)
  sea.settle(:whip, 300) catch _ { panic("the larva was refused") }
  json.encode(Saved { reef: sea.reef })
}

test "whatever the visitor has just done outlasts another window's save" {
  set_time_limit(300s)
  tab = open_page()
  carry_out(tab, each(Deed.all))
  done = doings(tab)
  tab.store(:local, "marine-snow", other_windows_save())
  wait(450ms)
  expect doings(tab) == done
  tab.reload()
  expect doings(tab).0 == done.0 and doings(tab).1 == done.1 and doings(tab).2 == done.2
}

// A tab that's frozen, or that's kept for the Back button, hears nothing of other tabs' saves.
test "a tab that slept through another's save wakes to the newer reef" {
  set_time_limit(120s)
  tab = open_page(is_playing: true)
  tab.hide()
  tab.store(:local, "marine-snow", other_windows_save(), is_heard: false)
  tab.show()
  wait(450ms)
  expect tab.is_visible("8 larvae to settle")
}

type Occasion = timer | hiding | leaving

fn bring_about(tab: BrowserTab, occasion: Occasion) {
  match occasion {
    :timer => wait(8s)
    :hiding => tab.hide()
    :leaving => tab.reload()
  }
}

test "mere growth is never saved over a reef that this tab hasn't seen" {
  set_time_limit(120s)
  tab = open_page(is_playing: true)
  tab.store(:local, "marine-snow", other_windows_save(), is_heard: false)
  bring_about(tab, each(Occasion.all))
  expect saved_reef(tab, at_once: true).larvae_left() == 8
}

test "a tab doesn't take its own older save for another's, even once saving has failed" {
  set_time_limit(120s)
  tab = open_page(is_playing: true)
  tab.set_frame_rate(4)
  click_at(tab, Spot { x: 1150, y: 600 })
  tab.set_storage_full(true)
  click_at(tab, Spot { x: 1750, y: 600 })
  wait(16s)
  expect tab.is_visible("5 larvae to settle") and text_of(tab, ".year") == "Year 29"
  expect tab.attribute("Play", "aria-pressed") == "true"
    and saved_reef(tab, at_once: true).larvae_left() == 6
}

test "a larva that couldn't be saved is saved once there's room" {
  set_time_limit(120s)
  tab = open_page()
  tab.set_storage_full(true)
  click_at(tab, Spot { x: 1150, y: 600 })
  tab.set_storage_full(false)
  tab.reload()
  expect tab.is_visible("6 larvae to settle")
}

test "however often saving has failed, the next occasion with room stores the reef that's on show" {
  set_time_limit(120s)
  tab = open_page()
  tab.set_frame_rate(1)
  tab.set_storage_full(true)
  click_at(tab, Spot { x: 1150, y: 600 })
  bring_about(tab, :timer)
  bring_about(tab, :hiding)
  tab.show()
  tab.set_storage_full(false)
  bring_about(tab, each(Occasion.all))
  saved = saved_reef(tab, at_once: true)
  var shown = opening.first_sea()
  shown.settle(:fan, saved.coral.polyps.last()?.spot.x else 0)
  expect saved == shown.reef
}

test "going from one tab to another doesn't pause the reef" {
  set_time_limit(120s)
  first = open_page(is_playing: true)
  first.hide()
  second = open_page(is_playing: true)
  first.show()
  second.hide()
  wait(450ms)
  expect first.attribute("Play", "aria-pressed") == "true" and first.count(css(".toast")) == 0
}

table Turn  | goes_on_growing: Bool {
  speeds_up | true
  skips     | true
  pauses    | false
  hides     | false
  closes    | false
}

test "a window pauses for another's save just when the reef goes on growing there" {
  set_time_limit(300s)
  (tab, other, turn) = (open_page(is_playing: true), open_page(is_playing: true), each(Turn.all))
  match turn {
    :speeds_up => other.click("Fast")
    :skips => {
      other.click("Pause")
      other.click("+10 years")
    }
    :pauses => other.click("Pause")
    :hides => other.hide()
    :closes => other.close()
  }

  wait(450ms)
  expect tab.stored(:local, "marine-snow") is not none
  expect (tab.attribute("Pause", "aria-pressed") == "true") == turn.goes_on_growing
  expect tab.is_visible("This reef is growing in another window, so it's paused here.")
    == turn.goes_on_growing
}

test "what was saved is either opened, or else reported and kept aside" {
  set_time_limit(120s)
  whole = other_windows_save()
  saved = each(
    whole,
    copy whole.first_bytes(whole.size / 2),
    whole.replace(`"whip"`, `"sponge"`),
    whole.replace(`"received":6000`, `"received":6001`),
  )

  tab = open_page()
  tab.store(:local, "marine-snow", saved, is_heard: false)
  tab.reload()
  force_save(tab)
  is_opened = tab.is_visible("8 larvae to settle")
  expect is_opened == (saved == whole) and tab.is_visible(unread_notice) == not is_opened
  expect is_opened or tab.stored(:local, "marine-snow.unread") == saved
}

test "Undo is withdrawn once another window's reef has taken over" {
  set_time_limit(120s)
  tab = open_page()
  click_at(tab, Spot { x: 1150, y: 600 })
  expect tab.is_visible("Undo")
  save_in_another_window(tab, opening.bare_sea(1).reef)
  expect tab.is_visible("9 larvae to settle") and not tab.is_visible("Undo")
}

// An earlier version saved this. The fan settled on stone 4, and stone 3 then took that one's
// place.
const swapped_reef = """
  \{"seabed":\{"floor":[
  1396,1393,1391,1391,1392,1394,1397,1401,1406,1410,1415,1420,1424,1428,1431,1433,1434,1435,
  1436,1437,1437,1438,1440,1442,1445,1449,1453,1458,1464,1469,1474,1479,1483,1486,1488,1488,
  1488,1486,1483,1479,1474,1469,1464,1459,1454,1450,1446,1444,1442,1440,1439,1439,1438,1437,
  1436,1434,1432,1428,1425,1420,1415,1410,1405,1401,1397,1393,1391,1391,1391,1393,1396,1400],
  "stones":[
  \{"center":\{"x":644,"y":1377},"radius":115,"turn":0},
  \{"center":\{"x":903,"y":1411},"radius":60,"turn":1},
  \{"center":\{"x":1574,"y":1298},"radius":105,"turn":5},
  \{"center":\{"x":1501,"y":1448},"radius":75,"turn":2},
  \{"center":\{"x":1958,"y":1396},"radius":90,"turn":3},
  \{"center":\{"x":2188,"y":1408},"radius":55,"turn":4}]},
  "coral":\{"polyps":[
  \{"spot":\{"x":1500,"y":1200},"species":"fan","foot":0,"branch":0,"depth":0,"birth_month":0}]},
  "larder":\{"savings":[6000],"received":6000,"spent_on_buds":0,"spent_on_living":0},
  "snow":\{"drifting":[],"fallen":0,"caught":0,"settled":0,"departed":0},
  "recent_catch":[0],"stars":[],"ticks":0}
  """

test "a reef whose stones had swapped places opens just as it was saved" {
  set_time_limit(120s)
  tab = open_page()
  tab.store(:local, "marine-snow", "\{\"reef\":{swapped_reef}}", is_heard: false)
  tab.reload()
  expect tab.is_visible("8 larvae to settle")
    and tab.attribute("Stone 3", "aria-valuenow") == "1574"
  force_save(tab)
  saved = saved_text(tab)
  nothing_cut = `,"cut_away":{"polyps":0,"price":0,"fans":0,"whips":0,"thickets":0}`
  as_it_was = saved.replace(nothing_cut, "").replace(`,"cut_away":0`, "")
  expect as_it_was.contains(swapped_reef.replace("\n", ""))
}
