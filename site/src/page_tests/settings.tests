// The job's own fields, the ranges that they take, and what an example does to them.
import test_tabs { css, open_tab }
import ../planning/fixtures { job_on_random_block, random_job }
import ../samples { Sample }
import ../shop/timing { Metal }
import ./screen {
  allow, allowance_in, block_in, choose_example, enter, open_with, outcome_in, price_in, refusal_in,
  saved_job_in, walls_in,
}

with test_tabs

test "a block is resized as far as its corners allow, and an example sets it back" {
  tab = open_tab("/")
  before = walls_in(tab)
  enter(tab, "Block width", "147.9")
  expect refusal_in(tab) == "A corner can't leave the block."
  expect block_in(tab) == "160 by 100" and tab.is_disabled("Undo")
  enter(tab, "Block width", "148")
  enter(tab, "Block height", "500")
  expect refusal_in(tab) == ""
  tab.reload()
  expect block_in(tab) == "148 by 500" and price_in(tab) == "$53.97" and walls_in(tab) == before
  choose_example(tab, :plain)
  expect block_in(tab) == "160 by 100"
}

test "a block that's too small or too large is refused" {
  tab = open_tab("/")
  enter(tab, each("Block width", "Block height"), each("9.999", "500.001"))
  expect tab.is_visible("Enter from 10 to 500 mm.")
  expect block_in(tab) == "160 by 100" and tab.is_disabled("Undo")
}

test "each resize is one step of Undo" {
  tab = open_tab("/")
  enter(tab, "Block width", "203.2")
  enter(tab, "Block height", "88.0625")
  expect block_in(tab) == "203.2 by 88.0625"
  tab.click("Undo")
  expect block_in(tab) == "203.2 by 100"
  tab.click("Undo")
  expect block_in(tab) == "160 by 100" and tab.is_disabled("Undo")
}

test "a depth or a reach is refused just beyond its range, and accepted at either end" {
  (field, beyond, ends) = each(
    ("Depth, mm", ["0.09", "200.1"], ["0.1", "200"]),
    ("Reach of cutter 1", ["0.9", "200.1"], ["1", "200"]),
  )
  end = each(0, 1)
  tab = open_tab("/")
  before = tab.value(field)
  enter(tab, field, beyond[end])
  expect tab.is_visible("Enter from {ends[0]} to {ends[1]} mm.")
  expect tab.value(field) == before and tab.is_disabled("Undo")
  enter(tab, field, ends[end])
  expect tab.value(field) == ends[end] and tab.is_enabled("Undo")
}

test "a rate is a whole number from 1 to 10,000" {
  tab = open_tab("/")
  for rate in ["0", "10001", "60.5"] {
    enter(tab, "$ an hour", rate)
    expect price_in(tab) == "$53.97" and tab.is_disabled("Undo")
  }

  enter(tab, "$ an hour", "1")
  expect price_in(tab) == "$0.45"
  enter(tab, "$ an hour", "10000")
  expect price_in(tab) == "$4497.22"
}

test "a bad allowance is refused, and changes nothing" {
  tab = open_tab("/")
  allow(tab, "2")
  for text in ["-1", "1001", "1.5", "", "two"] {
    allow(tab, text)
    tab.focus("$ an hour")
    expect price_in(tab) == "$25.70" and allowance_in(tab) == "2"
  }

  expect tab.screen().contains("Leave up to, mm²: This isn't valid.")
  tab.click("Undo")
  expect allowance_in(tab) == "0" and tab.is_disabled("Undo")
}

test "an example is priced with my cutters and rate, which outlast a reload" {
  tab = open_tab("/")
  tab.click("Remove cutter 1")
  enter(tab, "$ an hour", "60")
  choose_example(tab, :too_deep)
  expect tab.value("Depth, mm") == "30" and tab.value("$ an hour") == "60"
  expect tab.count(css(".crib .badge")) == 4 and tab.texts(css(".price strong")) == ["$55.25"]
  choose_example(tab, :plain)
  tab.reload()
  expect tab.value("Depth, mm") == "18"
  expect [1, 2, 3, 4].map(number => tab.value("Diameter of cutter {number}"))
    == ["10", "6", "3", "2"]
  expect tab.count(css(".crib .badge")) == 4 and tab.texts(css(".price")) == ["$33.62 for 33.6 min"]
}

test "an example keeps the allowance, which may cover a whole gap" {
  tab = open_tab("/")
  allow(tab, "358")
  choose_example(tab, :crowded_island)
  expect allowance_in(tab) == "358"
  expect outcome_in(tab) == "$18.77 357.7 mm² stays, within the allowance. Ø16"
  allow(tab, "357")
  expect outcome_in(tab) == "$25.30 304.4 mm² stays, within the allowance. Ø16 Ø10"
  allow(tab, "304")
  expect outcome_in(tab) == "$50.57 Ø16 Ø6"
}

// This compares whole jobs, so it covers any setting that a job gains later.
test "an example changes the block, the pocket and the depth, and nothing else" {
  set_time_limit(120s)
  seed = each(0..10)
  sample = Sample.all[seed % Sample.all.size]
  var mine = if seed % 2 == 0 { random_job(u32(seed)) } else { job_on_random_block(u32(seed)) }
  (mine.depth, mine.metal, mine.rate) = (7000, Metal.all[seed % Metal.all.size], 1 + 37 * seed)
  mine.allowance = 111 * seed
  tab = open_with(mine)
  choose_example(tab, sample)
  var expected = mine.with_pocket(sample.job().pocket)
  expected.depth = sample.job().depth
  expect saved_job_in(tab) == expected
  tab.click("Undo")
  expect saved_job_in(tab) == mine
}
