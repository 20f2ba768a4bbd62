import test_tabs { BrowserTab, css, open_tab }
import ../page_tests/screen {
  allowance_in, block_in, choose_example, drawing, enter, open_with, price_in, refusal_in,
  saved_job_in, type_radius, walls_in,
}
import ../planning/fixtures { job_on_random_block, random_job }

with test_tabs

test "a radius that's out of range is refused, and changes nothing" {
  tab = open_tab("/")
  before = walls_in(tab)
  tab.focus("corner C")
  tab.type("Radius of C", each("-1", "100.1"))
  tab.press("enter")
  expect refusal_in(tab) == "A radius has to be from 0 to 100 mm."
  expect walls_in(tab) == before and tab.is_disabled("Undo")
}

test "a corner stays if the wall would cut through an island without it" {
  tab = open_tab("/")
  before = walls_in(tab)
  tab.focus("corner B")
  tab.click("Remove corner")
  expect refusal_in(tab) == "Walls can't touch or cross."
  expect walls_in(tab) == before and tab.is_disabled("Undo")
}

test "a block is resized as far as its corners allow, and an example sets it back" {
  tab = open_tab("/")
  before = walls_in(tab)
  enter(tab, "Block width", "147.9")
  expect refusal_in(tab) == "A corner can't leave the block."
  expect block_in(tab) == "160 by 100" and tab.is_disabled("Undo")
  enter(tab, "Block width", "148")
  enter(tab, "Block height", "500")
  expect refusal_in(tab) == ""
  tab.reload()
  expect block_in(tab) == "148 by 500" and price_in(tab) == "$53.97" and walls_in(tab) == before
  choose_example(tab, :plain)
  expect block_in(tab) == "160 by 100"
}

test "a change that's made after Undo leaves nothing to redo" {
  tab = open_tab("/")
  tab.click("Apply suggestion 1")
  expect price_in(tab) == "$25.70"
  tab.click("Undo")
  expect price_in(tab) == "$53.97" and tab.is_enabled("Redo")
  enter(tab, "$ an hour", "60")
  expect price_in(tab) == "$26.98" and tab.is_disabled("Redo")
}

test "each resize is one step of Undo" {
  tab = open_tab("/")
  enter(tab, "Block width", "203.2")
  enter(tab, "Block height", "88.0625")
  expect block_in(tab) == "203.2 by 88.0625"
  tab.click("Undo")
  expect block_in(tab) == "203.2 by 100"
  tab.click("Undo")
  expect block_in(tab) == "160 by 100" and tab.is_disabled("Undo")
}

test "a block that's too small or too large is refused" {
  tab = open_tab("/")
  enter(tab, each("Block width", "Block height"), each("9.999", "500.001"))
  expect tab.is_visible("Enter from 10 to 500 mm.")
  expect block_in(tab) == "160 by 100" and tab.is_disabled("Undo")
}

test "a pocket and its cutters are still there after a reload" {
  tab = open_tab("/")
  type_radius(tab, "C", "5")
  enter(tab, "Diameter of cutter 2", "9.525")
  tab.reload()
  expect tab.is_visible("C R5") and tab.value("Diameter of cutter 2") == "9.525"
}

test "an example is priced with my cutters and rate, which outlast a reload" {
  tab = open_tab("/")
  tab.click("Remove cutter 1")
  enter(tab, "$ an hour", "60")
  choose_example(tab, :too_deep)
  expect tab.value("Depth, mm") == "30" and tab.value("$ an hour") == "60"
  expect tab.count(css(".crib .badge")) == 4 and tab.texts(css(".price strong")) == ["$55.25"]
  choose_example(tab, :plain)
  tab.reload()
  expect tab.value("Depth, mm") == "18"
  expect [1, 2, 3, 4].map(number => tab.value("Diameter of cutter {number}"))
    == ["10", "6", "3", "2"]
  expect tab.count(css(".crib .badge")) == 4 and tab.texts(css(".price")) == ["$33.62 for 33.6 min"]
}

// This compares whole jobs, so it covers any setting that a job gains later.
test "an example changes the block, the pocket and the depth, and nothing else" {
  set_time_limit(120s)
  seed = each(0..10)
  sample = Sample.all[seed % Sample.all.size]
  var mine = if seed % 2 == 0 { random_job(u32(seed)) } else { job_on_random_block(u32(seed)) }
  (mine.depth, mine.metal, mine.rate) = (7000, Metal.all[seed % Metal.all.size], 1 + 37 * seed)
  mine.allowance = 111 * seed
  tab = open_with(mine)
  choose_example(tab, sample)
  var expected = mine.with_pocket(sample.job().pocket)
  expected.depth = sample.job().depth
  expect saved_job_in(tab) == expected
  tab.click("Undo")
  expect saved_job_in(tab) == mine
}

// All that a person can see of the job.
fn job_in(tab: BrowserTab) -> List<Text> {
  var fields: List<Text> = ["Depth, mm", "Metal", "$ an hour"]
  for number in 1..=tab.count(css(".crib .badge")) {
    fields += ["Diameter of cutter {number}", "Reach of cutter {number}"]
  }

  fields.map(field => tab.value(field)) + tab.texts(css(".report")) + [walls_in(tab) else ""]
}

test "a reload keeps what each sort of change has made" {
  tab = open_tab("/")
  tab.press_in("side D", "left")
  before = job_in(tab)
  match each(0..11) {
    0 => enter(tab, "Depth, mm", "24.001")
    1 => tab.type("Metal", "Titanium")
    2 => enter(tab, "$ an hour", "75")
    3 => enter(tab, "Reach of cutter 5", "19")
    4 => tab.click("Add a cutter")
    5 => tab.click("Remove cutter 2")
    6 => tab.click("Add an island")
    7 => tab.click("Apply suggestion 1")
    8 => tab.click("Undo")
    9 => {
      tab.press("left")
      tab.click("Undo")
      tab.click("Redo")
    }
    else => {
      tab.click("Examples")
      tab.click("A plain pocket")
    }
  }

  made = job_in(tab)
  tab.reload()
  expect made != before and job_in(tab) == made
}

test "a second tab's change shows in the first, whose drag and Undo can't erase it" {
  first = open_tab("/")
  type_radius(first, "C", "5")
  second = open_tab("/")
  first.point_at(drawing, 50, -39)
  first.pointer_down()
  first.point_at(drawing, 54, -39)
  second.focus("island A2")
  second.click("Remove island")
  first.point_at(drawing, 56, -39)
  first.pointer_up()
  expect second.is_visible("C R5") and second.count(css(".grab-island")) == 1
  expect walls_in(first) == walls_in(second) and first.is_disabled("Undo")
}

test "a saved job that's flawed or unreadable gives way to the first example" {
  tab = open_tab("/")
  usual = job_in(tab)
  enter(tab, "Depth, mm", "20")
  text = tab.stored(:local, "job") else panic("the job was saved")

  // The first of these puts an island through a wall.
  (sound, damaged) = each(
    (`"x":126`, `"x":159`),
    (`"diameter":3000`, `"diameter":0`),
    (`"allowance":0`, `"allowance":1001`),
    ("]", ""),
  )
  expect text.contains(sound)
  tab.store(:local, "job", text.replace(sound, damaged))
  tab.reload()
  expect job_in(tab) == usual
}

test "a job that was saved before a block had a size opens as it was, on 160 by 100" {
  tab = open_tab("/")
  corners = [(20, 20), (140, 20), (140, 80), (20, 80)].map(
    ((x, y)) => `{"at":{"x":` + "{x}" + `,"y":` + "{y}" + `},"radius":10}`
  )
  pocket = `{"pocket":{"outlines":[{"corners":[` + corners.join(",") + `]}]},`
  shop = `"depth":18000,"metal":"steel","cutters":[{"diameter":16000,"reach":48000}],"rate":60}`
  tab.store(:local, "job", pocket + shop)
  tab.reload()
  expect tab.texts(css(".price")) == ["$7.70 for 7.7 min"] and tab.count(css(".crib .badge")) == 1
  expect saved_job_in(tab).pocket == Sample.plain.job().pocket and block_in(tab) == "160 by 100"
}

test "a job that was saved before there were allowances opens with 0, at the same price" {
  tab = open_tab("/")
  enter(tab, "$ an hour", "60")
  text = tab.stored(:local, "job") else panic("the job was saved")
  expect text.contains(`,"allowance":0`)
  tab.store(:local, "job", text.replace(`,"allowance":0`, ""))
  tab.reload()
  expect allowance_in(tab) == "0" and price_in(tab) == "$26.98"
}

test "the page goes on working when nothing can be saved" {
  tab = open_tab("/")
  tab.set_storage_full(true)
  type_radius(tab, "C", "5")
  expect tab.is_visible("C R5")
  tab.click("Undo")
  expect tab.is_visible("C R1.5")
}
