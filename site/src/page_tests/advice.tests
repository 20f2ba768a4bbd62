// The corners that the report blames, the radii that it suggests, and what those save.
import test_tabs { BrowserTab, css, open_tab }
import ../geometry/vec { Vec }
import ../planning/fixtures { job_for, mill, tray_with_point }
import ../samples { Sample }
import ./screen {
  allow, choose_example, drawing, enter, labels, open_example, open_part, open_with, outcome_in,
  price_in, rings, text_in, type_radius,
}

with test_tabs

test "README.md's example runs as it's shown" {
  tab = open_part("block 160 100; depth 18; pocket; 20 20 10; 140 20 10; 140 80 2; 20 80 10")
  blame = "The Ø3 cutter is forced by corner C. It takes 55% of the time to clear 1.0 mm²."
  expect tab.texts(css(".verdict p")) == ["$50.00 for 25.0 min", blame]
  expect tab.texts(css(".sequence strong")) == ["Ø16", "Ø6", "Ø3"]
  expect rings(tab, "forced") == [Vec(139.4, 79.4)]
  expect tab.texts(css(".suggestions strong"))
    == ["Round C to R3", "Round C to R5", "Round C to R8"]
  expect tab.texts(css(".suggestions small"))[0] == "Drops Ø3. Uses Ø16 → Ø6."
  expect offers_in(tab) == ["$22.60 saves $27.40", "$19.80 saves $30.20", "$15.40 saves $34.60"]
  tab.click("Apply suggestion 3")
  expect outcome_in(tab) == "$15.40 One cutter clears the whole pocket. Ø16"
  expect text_in(tab).contains("\n140 80 8\n")
  tab.click("Undo")
  expect price_in(tab) == "$50.00"
}

test "the tight corner is blamed, and rounding it eliminates two cutters" {
  tab = open_tab("/")
  expect tab.texts(css(".sequence strong")) == ["Ø16", "Ø6", "Ø3"]
  expect tab.texts(css(".verdict strong")) == ["$53.97", "The Ø3 cutter is forced by corner C."]
  expect tab.texts(css(".suggestions strong"))
    == ["Round C to R3", "Round C to R5", "Round C to R8"]
  promised = tab.texts(css(".suggestions span"))[2]
  tab.click("Apply suggestion 3")
  expect tab.texts(css(".sequence strong")) == ["Ø16"]
  expect tab.texts(css(".verdict strong")) == [promised]
  tab.click("Undo")
  expect tab.count(css(".sequence li")) == 3
}

test "the report lists several corners as a person would" {
  tab = open_example(:too_deep)
  expect tab.has_text(css(".finding.forced"), "The Ø10 cutter is forced by corners A, C, D and E.")
  expect tab.has_text(css(".finding.out-of-reach"), "See corners A and C.")
  expect tab.texts(css(".suggestions strong"))
    == ["Round A and C to R5", "Round A, C, D and E to R8"]
}

test "the corner that a gap is named for has its name on the drawing" {
  tab = open_example(:crowded_island)
  expect tab.has_text(css(".finding.forced"), "the gap near A1") and tab.is_visible("A1 R3")
}

fn is_corner_name(word: Str) -> Bool {
  word.size <= 2 and word[0] is 'A'..='Q' and word.bytes[1..].all(byte => byte.is_digit())
}

test "every corner that the report names is labeled" {
  tab = open_example(Sample.all[each(0..Sample.all.size)])

  // A Ø25 is kept out of more gaps, and at 40 mm deep, no other cutter reaches into them.
  for (field, text) in [("Depth, mm", "18"), ("Diameter of cutter 1", "25"), ("Depth, mm", "40")] {
    enter(tab, field, text)
    drawn = labels(tab).words().list()
    report = tab.texts(css(".finding, .suggestions strong")).join(" ")
    for word in report.replace(",", "").replace(";", "").replace(".", " ").words() {
      expect not is_corner_name(word) or drawn.has(word)
    }
  }
}

fn offers_in(tab: BrowserTab) -> List<Text> { tab.texts(css(".offer")) }

test "each suggestion says what it saves" {
  tab = open_tab("/")
  enter(tab, "Reach of cutter 5", "18")
  expect tab.texts(css(".sequence strong")) == ["Ø16", "Ø6", "Ø3"]
  expect tab.texts(css(".price")) == ["$53.97 for 27.0 min"]
  expect offers_in(tab) == ["$25.70 saves $28.27", "$22.90 saves $31.07", "$18.50 saves $35.47"]
}

test "a price with metal left is unfinished, and so is a suggestion that still leaves some" {
  tab = open_example(:too_deep)
  expect tab.texts(css(".price")) == ["$38.97 for 19.5 min, unfinished"]
  expect offers_in(tab) == ["$38.97 same price", "$26.60 saves $12.37"]

  // Rounding C again does nothing for the gap beside the island.
  choose_example(tab, :crowded_island)
  enter(tab, "Depth, mm", "30")
  type_radius(tab, "C", "0")
  expect tab.texts(css(".price")) == ["$41.30 for 20.6 min, unfinished"]
  expect offers_in(tab) == ["$41.30 same price unfinished"]
}

test "a suggestion that reaches more metal may add to the price, or leave it the same" {
  (gap, price, offer) =
    each((4.0, "$24.43", "$24.90 adds $0.47"), (10.0, "$24.77", "$24.77 same price"))
  tab = open_with(job_for(tray_with_point(gap), cutters: [mill(12)]))
  expect tab.texts(css(".price strong")) == [price] and offers_in(tab) == [offer]
}

test "a job that leaves no metal is only offered changes that drop a cutter and save money" {
  tab = open_part(
    "block 160 100; depth 3; pocket; 10 10 2; 40 10 8; 40 22 0; 60 22 2; 60 26 2; 40 26 0; "
      + "40 40 8; 10 40 8"
  )
  expect not tab.is_visible("unfinished") and tab.count(css(".missed")) == 0
  used = tab.texts(css(".sequence strong"))
  for gain in tab.texts(css(".suggestions small")) {
    expect used.any(name => [".", ","].any(end => gain.starts_with("Drops {name}{end}")))
  }

  expect offers_in(tab).all(offer => offer.contains("saves"))
  choose_example(tab, :sharp_corners)
  expect tab.texts(css(".suggestions strong"))[0] == "Round A, B, C, D and D1 to R1.5"
  expect tab.texts(css(".suggestions small"))[0].starts_with("Reaches more metal.")
}

fn cents_in(price: Str) -> Int {
  price.replace("$", "").replace(".", "").to_int() else panic("{price} isn't a price")
}

fn check_savings(tab: BrowserTab) {
  now = cents_in(tab.texts(css(".price strong"))[0])
  expect offers_in(tab).size == 3
  for offer in offers_in(tab) {
    words = offer.words().list()
    expect cents_in(words[0]) + cents_in(words[2]) * (if words[1] == "saves" { 1 } else { -1 })
      == now
  }
}

test "at any rate, a saving is the difference between the prices as they're rounded" {
  tab = open_tab("/")
  for rate in [1, 7, 18, 54, 75, 90, 101, 9999] {
    enter(tab, "$ an hour", "{rate}")
    check_savings(tab)
  }
}

test "a saving follows the price while a drag changes it" {
  tab = open_tab("/")
  tab.point_at(drawing, 147.5, -87.5)
  tab.pointer_down()
  tab.point_at(drawing, 145, -85)
  expect tab.has_text(css(".offer"), "adds")
  check_savings(tab)
}

test "suggestions are priced with the allowance" {
  tab = open_tab("/")
  allow(tab, "2")
  expect tab.texts(css(".suggestions strong, .offer"))
    == ["Round C to R5", "$22.90 saves $2.80", "Round C to R8", "$18.50 saves $7.20"]
  tab.click("Apply suggestion 2")
  expect outcome_in(tab) == "$18.50 One cutter clears the whole pocket. Ø16"
}

test "a suggestion is unfinished only if it would leave more than the allowance" {
  tab = open_example(:crowded_island)
  enter(tab, "Depth, mm", "30")
  type_radius(tab, "C", "0")

  // The Ø10 leaves 304.4 mm² in the gap, and 5.2 at C.
  allow(tab, "304")
  expect tab.texts(css(".offer")) == ["$41.30 same price unfinished"]
  allow(tab, "305")
  expect tab.texts(css(".price")) == ["$41.30 for 20.6 min, unfinished"]
  expect tab.texts(css(".offer")) == ["$41.30 same price"]
  tab.click("Apply suggestion 1")
  expect outcome_in(tab) == "$41.30 304.4 mm² stays, within the allowance. Ø16 Ø10"
}
