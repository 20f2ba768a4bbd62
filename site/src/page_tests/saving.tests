// The job that the browser keeps: Undo, reloads, a second tab, and old or damaged saves.
import test_tabs { BrowserTab, css, open_tab }
import ../samples { Sample }
import ./screen {
  allow, allowance_in, block_in, drawing, enter, price_in, saved_job_in, type_radius, walls_in,
}

with test_tabs

test "a change that's made after Undo leaves nothing to redo" {
  tab = open_tab("/")
  tab.click("Apply suggestion 1")
  expect price_in(tab) == "$25.70"
  tab.click("Undo")
  expect price_in(tab) == "$53.97" and tab.is_enabled("Redo")
  enter(tab, "$ an hour", "60")
  expect price_in(tab) == "$26.98" and tab.is_disabled("Redo")
}

test "a pocket and its cutters are still there after a reload" {
  tab = open_tab("/")
  type_radius(tab, "C", "5")
  enter(tab, "Diameter of cutter 2", "9.525")
  tab.reload()
  expect tab.is_visible("C R5") and tab.value("Diameter of cutter 2") == "9.525"
}

test "an allowance survives a reload, and a change to it is one step of Undo" {
  tab = open_tab("/")
  allow(tab, "2")
  tab.reload()
  expect allowance_in(tab) == "2" and price_in(tab) == "$25.70"
  allow(tab, "5")
  tab.click("Undo")
  expect allowance_in(tab) == "2" and price_in(tab) == "$25.70" and tab.is_disabled("Undo")
}

// All that a person can see of the job.
fn job_in(tab: BrowserTab) -> List<Text> {
  var fields: List<Text> = ["Depth, mm", "Metal", "$ an hour"]
  for number in 1..=tab.count(css(".crib .badge")) {
    fields += ["Diameter of cutter {number}", "Reach of cutter {number}"]
  }

  fields.map(field => tab.value(field)) + tab.texts(css(".report")) + [walls_in(tab) else ""]
}

test "a reload keeps what each sort of change has made" {
  tab = open_tab("/")
  tab.press_in("side D", "left")
  before = job_in(tab)
  match each(0..11) {
    0 => enter(tab, "Depth, mm", "24.001")
    1 => tab.type("Metal", "Titanium")
    2 => enter(tab, "$ an hour", "75")
    3 => enter(tab, "Reach of cutter 5", "19")
    4 => tab.click("Add a cutter")
    5 => tab.click("Remove cutter 2")
    6 => tab.click("Add an island")
    7 => tab.click("Apply suggestion 1")
    8 => tab.click("Undo")
    9 => {
      tab.press("left")
      tab.click("Undo")
      tab.click("Redo")
    }
    else => {
      tab.click("Examples")
      tab.click("A plain pocket")
    }
  }

  made = job_in(tab)
  tab.reload()
  expect made != before and job_in(tab) == made
}

test "a second tab's change shows in the first, whose drag and Undo can't erase it" {
  first = open_tab("/")
  type_radius(first, "C", "5")
  second = open_tab("/")
  first.point_at(drawing, 50, -39)
  first.pointer_down()
  first.point_at(drawing, 54, -39)
  second.focus("island A2")
  second.click("Remove island")
  first.point_at(drawing, 56, -39)
  first.pointer_up()
  expect second.is_visible("C R5") and second.count(css(".grab-island")) == 1
  expect walls_in(first) == walls_in(second) and first.is_disabled("Undo")
}

test "a saved job that's flawed or unreadable gives way to the first example" {
  tab = open_tab("/")
  usual = job_in(tab)
  enter(tab, "Depth, mm", "20")
  text = tab.stored(:local, "job") else panic("the job was saved")

  // The first of these puts an island through a wall.
  (sound, damaged) = each(
    (`"x":126`, `"x":159`),
    (`"diameter":3000`, `"diameter":0`),
    (`"allowance":0`, `"allowance":1001`),
    ("]", ""),
  )
  expect text.contains(sound)
  tab.store(:local, "job", text.replace(sound, damaged))
  tab.reload()
  expect job_in(tab) == usual
}

test "a job that was saved before a block had a size opens as it was, on 160 by 100" {
  tab = open_tab("/")
  corners = [(20, 20), (140, 20), (140, 80), (20, 80)].map(
    ((x, y)) => `{"at":{"x":` + "{x}" + `,"y":` + "{y}" + `},"radius":10}`
  )
  pocket = `{"pocket":{"outlines":[{"corners":[` + corners.join(",") + `]}]},`
  shop = `"depth":18000,"metal":"steel","cutters":[{"diameter":16000,"reach":48000}],"rate":60}`
  tab.store(:local, "job", pocket + shop)
  tab.reload()
  expect tab.texts(css(".price")) == ["$7.70 for 7.7 min"] and tab.count(css(".crib .badge")) == 1
  expect saved_job_in(tab).pocket == Sample.plain.job().pocket and block_in(tab) == "160 by 100"
}

test "a job that was saved before there were allowances opens with 0, at the same price" {
  tab = open_tab("/")
  enter(tab, "$ an hour", "60")
  text = tab.stored(:local, "job") else panic("the job was saved")
  expect text.contains(`,"allowance":0`)
  tab.store(:local, "job", text.replace(`,"allowance":0`, ""))
  tab.reload()
  expect allowance_in(tab) == "0" and price_in(tab) == "$26.98"
}

test "the page goes on working when nothing can be saved" {
  tab = open_tab("/")
  tab.set_storage_full(true)
  type_radius(tab, "C", "5")
  expect tab.is_visible("C R5")
  tab.click("Undo")
  expect tab.is_visible("C R1.5")
}
