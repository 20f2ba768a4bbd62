// A button acts on what was beside it when it was pressed, or changes nothing.
import json
import test_tabs { BrowserTab, css, open_tab, wait }
import ../samples { Sample }
import ../state/saved_job { SavedJob }
import ./screen { enter, labels, open_with, saved_job_in }

with test_tabs

const withdrawn = "“Round C to R3” is no longer suggested, so it wasn't applied."

test "Apply says so when what I'd typed has withdrawn its offer" {
  (field, text) = each(("Leave up to, mm²", "2"), ("Depth, mm", "30"))
  tab = open_tab("/")
  tab.type(field, text)
  expect tab.texts(css(".suggestions strong"))[0] == "Round C to R3"
  if each(true, false) { tab.click("Apply suggestion 1") } else { tab.tap("Apply suggestion 1") }
  expect labels(tab) == "A R12, B R10, C R1.5, D R14, E R12, F R10"
  expect tab.is_visible(withdrawn) and tab.value(field) == text
  tab.click("Undo")
  expect tab.value(field) != text and tab.is_disabled("Undo")
}

test "Apply makes its own change when what I'd typed has moved its offer up the list" {
  tab = open_tab("/")
  tab.type("Leave up to, mm²", "2")
  tab.click("Apply suggestion 2")
  expect tab.is_visible("C R5") and tab.value("Leave up to, mm²") == "2"
  tab.click("Undo")
  expect tab.is_visible("C R1.5") and tab.value("Leave up to, mm²") == "2"
}

fn open_at_corner_c(browser: Str) -> BrowserTab {
  tab = open_tab("/", browser: browser)
  tab.focus("corner C")
  tab
}

// Each of these reorders the suggestions, withdraws some, or moves the lists up or down the page.
fn any_entry() -> (Str, Str) {
  each(
    ("Leave up to, mm²", "5"),
    ("Depth, mm", "36"),
    ("Radius of C", "0"),
    ("Diameter of cutter 3", "7"),
  )
}

test "whatever has been typed, Apply does what it would after Enter, or says that it can't" {
  set_time_limit(120s)
  ((field, text), number) = (any_entry(), each(1..=3))
  (tab, careful) = (open_at_corner_c("hasty"), open_at_corner_c("careful"))
  offer = tab.texts(css(".suggestions strong"))[number - 1]
  tab.type(field, text)
  button = "Apply suggestion {number}"
  if number == 2 { tab.tap(button) } else { tab.click(button) }

  enter(careful, field, text)
  row = careful.texts(css(".suggestions strong")).find(offer)
  if row is some(at) { careful.click("Apply suggestion {at + 1}") }
  expect saved_job_in(tab) == saved_job_in(careful)
  expect tab.screen().contains("“{offer}” is no longer suggested") == (row is none)
}

test "whatever has been typed, no cutter is removed but the one that was pressed" {
  set_time_limit(120s)
  (field, text) = any_entry()
  tab = open_at_corner_c("hasty")
  tab.type(field, text)
  tab.hover("Remove cutter 2")
  tab.pointer_down()
  tab.pointer_up()
  reaches = saved_job_in(tab).cutters.map(tool => tool.reach / 1000)
  expect reaches == [48, 24, 24, 10] or reaches == [48, 35, 24, 24, 10]
}

type Way = mouse | finger | space

// The other tab's change gives each of these buttons' rows to something else.
test "a press that's held while another tab changes the job does nothing" {
  set_time_limit(120s)
  (handle, button) = each(
    ("corner C", "Apply suggestion 1"),
    ("corner C", "Remove cutter 3"),
    ("corner C", "Remove corner"),
    ("side C", "Add a corner"),
    ("island A1", "Remove island"),
  )
  first = Sample.tight_corner.job()
  var theirs = copy first
  match button {
    "Apply suggestion 1" => theirs.cutters[2].diameter = 7000
    "Remove cutter 3" => theirs.cutters.swap(2, 3)
    else => {
      var drawn = copy first.pocket
      drawn.outlines.swap(1, 2)
      drawn.outlines[0].corners.reverse()
      theirs = first.with_pocket(drawn)
    }
  }

  tab = open_with(first)
  tab.focus(handle)
  way = each(Way.all)
  match way {
    :mouse => {
      tab.hover(button)
      tab.pointer_down()
    }
    :finger => tab.finger_down(button, 10, 10)
    :space => {
      tab.focus(button)
      tab.key_down("space")
    }
  }

  wait(50ms)
  tab.store(:local, "job", json.encode(SavedJob(theirs)))
  match way {
    :mouse => tab.pointer_up()
    :finger => tab.finger_up()
    :space => tab.key_up("space")
  }

  expect saved_job_in(tab) == theirs
  tab.click(button)
  expect saved_job_in(tab) != theirs
}

fn diameters_in(tab: BrowserTab) -> List<Int> {
  saved_job_in(tab).cutters.map(tool => tool.diameter / 1000)
}

test "after a key removes a cutter, the focus is on the next one's button, which takes a key too" {
  (tab, key) = (open_tab("/"), each("enter", "space"))
  tab.press_in("Remove cutter 2", key)
  expect diameters_in(tab) == [16, 6, 3, 2] and tab.is_focused("Remove cutter 2")
  tab.press(key)
  expect diameters_in(tab) == [16, 3, 2]
}

// Its repeats would otherwise reach the cutter that moves up into the row.
test "a key that's held down removes one cutter" {
  (tab, key) = (open_tab("/"), each("enter", "space"))
  tab.focus("Remove cutter 2")
  tab.key_down(key)
  for _ in 0..2 {
    wait(1s)
    tab.key_repeat(key)
  }

  tab.key_up(key)
  expect diameters_in(tab) == [16, 6, 3, 2] and tab.is_focused("Remove cutter 2")
}
