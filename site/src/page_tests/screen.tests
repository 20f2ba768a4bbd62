// What the page tests share: ways to set a job up, and to see what's drawn.
import json
import test_tabs { BrowserTab, css, open_blank_tab, open_tab, wait }
import ../geometry/vec { Vec }
import ../part/outline { Outline }
import ../part/pocket { Pocket }
import ../planning/fixtures { job_for }
import ../planning/job { Job }
import ../samples { Sample }
import ../state/saved_job { SavedJob }
import ./svg { Figure, read_path }

pub fn open_example(sample: Sample) -> BrowserTab {
  tab = open_tab("/")
  choose_example(tab, sample)
  tab
}

pub fn choose_example(tab: BrowserTab, sample: Sample) {
  tab.click("Examples")
  tab.click(sample.title)
}

// Opens the page as it would be after a visit that left this job.
pub fn open_with(order: Job) -> BrowserTab {
  tab = open_blank_tab()
  tab.store(:local, "job", json.encode(SavedJob(order)))
  tab.visit("/")
  tab
}

// The pocket has sharp corners, and leaves a tenth of the block on each side.
pub fn open_on(block: Vec) -> BrowserTab {
  open_with(job_for(Pocket { outlines: [Outline.box(block * 0.1, block * 0.9, 0)], block }))
}

pub fn any_block() -> Vec { each(Vec(10, 10), Vec(500, 500), Vec(10, 500), Vec(500, 10)) }

pub fn saved_job_in(tab: BrowserTab) -> Job {
  json.decode<SavedJob>(tab.stored(:local, "job") else "").job() else panic("the job has a flaw")
}

pub fn enter(tab: BrowserTab, field: Str, text: Str) {
  tab.type(field, text)
  tab.press("enter")
}

pub fn allow(tab: BrowserTab, text: Str) { enter(tab, "Leave up to, mm²", text) }

pub fn allowance_in(tab: BrowserTab) -> Text { tab.value("Leave up to, mm²") }

pub fn type_radius(tab: BrowserTab, corner: Str, radius: Str) {
  tab.focus("corner {corner}")
  enter(tab, "Radius of {corner}", radius)
}

// The plain pocket runs from (20, 20) to (140, 80). With sharp corners, its walls are easy to read.
pub fn open_sharp_box() -> BrowserTab {
  tab = open_example(:plain)
  for corner in ["A", "B", "C", "D"] { type_radius(tab, corner, "0") }
  tab
}

pub fn load_text(tab: BrowserTab, text: Str) {
  tab.click("Part as text")
  tab.type("Text of the part", text)
  tab.click("Load")
}

// A first visit, on which this text is loaded. A semicolon stands for a new line.
pub fn open_part(text: Str) -> BrowserTab {
  tab = open_tab("/")
  load_text(tab, text.replace(";", "\n"))
  expect not tab.is_visible("Load")
  tab
}

pub fn text_in(tab: BrowserTab) -> Text {
  tab.click("Part as text")
  text = tab.value("Text of the part")
  tab.click("Close")
  text
}

pub fn block_in(tab: BrowserTab) -> Text {
  "{tab.value("Block width")} by {tab.value("Block height")}"
}

pub fn price_in(tab: BrowserTab) -> Text { tab.texts(css(".price strong")).join("") }

// The price, each warning or remark but the blame, and the cutters.
pub fn outcome_in(tab: BrowserTab) -> Text {
  tab.texts(css(".price strong, .price .danger, .finding:not(.forced), .sequence strong")).join(" ")
}

// What the crib says of each cutter, such as "Used".
pub fn statuses_in(tab: BrowserTab) -> List<Text> { tab.texts(css(".crib .badge")) }

pub fn refusal_in(tab: BrowserTab) -> Text { tab.texts(css(".inspector .danger")).join("") }

// The text has to be a number and nothing else, but for a `unit` such as "$" or " min".
pub fn number_in(text: Str, unit: Str = "") -> F64 {
  bare = text.strip_prefix(unit) else text.strip_suffix(unit) else text
  bare.to_float() else panic("{text} isn't a number")
}

pub const drawing = css("#drawing")

// Places are in the block's millimeters, with y pointing up.
pub fn pull(tab: BrowserTab, from: Vec, to: Vec, by_finger: Bool = false) {
  if by_finger {
    tab.finger_down(drawing, from.x, -from.y)
    tab.finger_move(drawing, to.x, -to.y)
    tab.finger_up()
  } else {
    tab.point_at(drawing, from.x, -from.y)
    tab.pointer_down()
    tab.point_at(drawing, to.x, -to.y)
    tab.pointer_up()
  }
}

pub fn picked_in(tab: BrowserTab) -> Text { tab.attribute(css(".picked"), "aria-label") else "" }

// Each press doubles the drawing, and three go all the way.
pub fn zoom_in(tab: BrowserTab, presses: Int = 1) {
  for _ in 0..presses {
    before = tab.bounding_box(drawing)
    tab.click("Zoom in")
    wait(1s)
    expect tab.bounding_box(drawing).width.is_near(2.0 * before.width, 1.0)
  }
}

pub fn walls_in(tab: BrowserTab) -> Text? { tab.attribute(css(".walls"), "d") }

pub fn figure_of(tab: BrowserTab, selector: Str) -> Figure {
  if not tab.is_visible(css(selector)) { return Figure { chains: [] } }
  read_path(tab.attribute(css(selector), "d") else "")
}

// The first four corners of the walls, as in "20,20 140,20 140,80 20,80".
pub fn corners_in(tab: BrowserTab) -> Text {
  figure_of(tab, ".walls").chains[0][..4].map(point => "{point.x},{point.y}").join(" ")
}

// A selector for each of a run of siblings, in the order that they're painted.
pub fn each_of(tab: BrowserTab, selector: Str) -> List<Text> {
  List.filled_by(
    tab.count(css(selector)),
    i => ":not({selector}) + {selector}" + " + {selector}".repeat(i),
  )
}

fn measure_of(tab: BrowserTab, selector: Str, name: Str) -> F64 {
  number_in(tab.attribute(css(selector), name) else panic("{selector} has no {name}"))
}

// The centers of the rings of one kind, to a tenth of a millimeter.
pub fn rings(tab: BrowserTab, kind: Str) -> List<Vec> {
  each_of(tab, ".ring.{kind}").map(
    ring => Vec(measure_of(tab, ring, "cx").round_to(1), -measure_of(tab, ring, "cy").round_to(1))
  )
}

pub data Stroke { line: Figure, width: F64, color: Text }

pub data Picture {
  walls: Figure,
  uncut: Figure,
  skips: List<Stroke>,
  sweeps: List<Stroke>,
  missed: Figure,
}

fn stroke_of(tab: BrowserTab, selector: Str) -> Stroke {
  Stroke {
    line: figure_of(tab, selector),
    width: measure_of(tab, selector, "stroke-width"),
    color: tab.attribute(css(selector), "stroke") else "",
  }
}

pub fn picture_in(tab: BrowserTab) -> Picture {
  Picture {
    walls: figure_of(tab, ".walls"),
    uncut: figure_of(tab, ".uncut"),
    skips: List.filled_by(
      tab.count(css(".bare")),
      i => stroke_of(tab, ".uncut + .bare" + " + .bare-grid + .bare".repeat(i)),
    ),
    sweeps: each_of(tab, ".sweep").map(sweep => stroke_of(tab, sweep)),
    missed: figure_of(tab, ".missed"),
  }
}

pub fn Stroke.covers(self, point: Vec, slack: F64 = 0.0) -> Bool {
  @line.distance(point) < @width / 2.0 + slack
}

// The topmost paint at a point: "missed", a sweep's color, "bare", "uncut" or "block".
pub fn Picture.paint_at(self, point: Vec) -> Text {
  if @missed.fills(point) { return "missed" }
  if @sweeps.last_where(sweep => sweep.covers(point)) is some(top) { return top.color }
  if @skips.any(skip => skip.covers(point)) { return "bare" }
  if @uncut.fills(point) { "uncut" } else { "block" }
}

// The names and radii that are written beside the corners.
pub fn labels(tab: BrowserTab) -> Text { tab.texts(css("#drawing text")).join(", ") }
