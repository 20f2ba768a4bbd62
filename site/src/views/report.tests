import test_tabs { css, open_tab }
import ../geometry/vec { Vec }
import ../part/pocket { Place }
import ../samples { Sample }
import ./screen { enter, labels, open_example, rings }

with test_tabs

// The floor is 120 by 60 mm, less four corners of R10. Each of the Ø16's 4 layers is 1,112 mm of
// clearing and 343 mm of wall at 16 mm a second, and a hop of 2 s. The tool change makes it 462 s.
test "a plain pocket's figures are those worked out by hand" {
  tab = open_example(:plain)
  expect tab.texts(css(".verdict p"))
    == ["$15.40 for 7.7 min", "One cutter clears the whole pocket."]
  expect tab.texts(css(".sequence small")) == ["7114.2 mm², 4 layers"]
  enter(tab, "$ an hour", "60")
  expect tab.texts(css(".price")) == ["$7.70 for 7.7 min"]

  // In aluminum it takes 3 layers, at twice the speed.
  tab.type("Metal", "Aluminum")
  expect tab.texts(css(".price")) == ["$3.87 for 3.9 min"]
}

test "a long, slow cutter is passed over for a smaller one, and the corner is still blamed" {
  tab = open_tab("/")
  enter(tab, "Reach of cutter 4", "60")
  enter(tab, "Reach of cutter 5", "18")
  expect tab.texts(css(".price")) == ["$93.87 for 46.9 min"]
  expect tab.texts(css(".sequence strong")) == ["Ø16", "Ø6", "Ø2"]
  expect tab.texts(css(".crib .badge")) == ["Used", "Not needed", "Used", "Not needed", "Used"]
  expect tab.texts(css(".finding strong")) == ["The Ø2 cutter is forced by corner C."]
  expect rings(tab, "forced") == [Vec(147.6, 87.6)]
  expect tab.texts(css(".suggestions strong"))
    == ["Round C to R3", "Round C to R5", "Round C to R8"]
  expect tab.texts(css(".suggestions span")) == ["$25.70", "$22.90", "$18.50"]
  tab.click("Remove cutter 4")
  expect tab.texts(css(".price")) == ["$93.87 for 46.9 min"]
}

test "the largest cutter does a plain pocket only for as long as it's the quickest" {
  tab = open_example(:plain)
  enter(tab, "Reach of cutter 1", "100")
  expect tab.texts(css(".price strong, .sequence strong")) == ["$55.63", "Ø16"]
  enter(tab, "Reach of cutter 1", "200")
  expect tab.texts(css(".price strong, .sequence strong")) == ["$67.23", "Ø10"]
  expect tab.count(css(".ring")) == 0 and tab.count(css(".suggestions li")) == 0
}

test "a gap that has two rings is named once" {
  place = Place { outline: 1, index: 0 }
  gaps = [Vec(60, 10), Vec(60, 22)].map(at => Spot { cause: :gap, place, at })
  expect spots_text([Spot { cause: :corner, place, at: Vec(50, 22) }, gaps[0], gaps[1]])
    == "corner A1, the gap near A1"
}

test "the corner that a gap is named for has its name on the drawing" {
  tab = open_example(:crowded_island)
  expect tab.has_text(css(".finding.forced"), "the gap near A1") and tab.is_visible("A1 R3")
}

fn is_corner_name(word: Str) -> Bool {
  word.size <= 2 and word[0] is 'A'..='Q' and word.bytes[1..].all(byte => byte.is_digit())
}

test "every corner that the report names is labeled" {
  tab = open_example(Sample.all[each(0..Sample.all.size)])

  // A Ø25 is kept out of more gaps, and at 40 mm deep, no other cutter reaches into them.
  for (field, text) in [("Depth, mm", "18"), ("Diameter of cutter 1", "25"), ("Depth, mm", "40")] {
    enter(tab, field, text)
    drawn = labels(tab).words().list()
    report = tab.texts(css(".finding, .suggestions strong")).join(" ")
    for word in report.replace(",", "").replace(".", " ").words() {
      expect not is_corner_name(word) or drawn.has(word)
    }
  }
}
