// Ways for page tests to read back what the page shows.
import test_tabs { BrowserTab, css }

pub fn strengths(tab: BrowserTab) -> Text { tab.texts(css(".gauge .strength")).join(" ") }
pub fn weak_sections(tab: BrowserTab) -> Text { tab.texts(css(".weak .ordinal")).join(" ") }

pub fn runs_down(tab: BrowserTab) -> Bool { tab.count(css(".bench.tall")) > 0 }

pub fn message(tab: BrowserTab) -> Text { tab.texts(css(".message")).join("") }
pub fn working(tab: BrowserTab) -> Text { tab.texts(css(".working")).join("") }
pub fn tags(tab: BrowserTab) -> List<Text> { tab.texts(css(".tag")) }

// The strengths written on those units of a cord that have this role.
pub fn units(tab: BrowserTab, dye: Str, role: Str) -> Text {
  tab.texts(css(".cord.dye-{dye}.{role} text")).join("")
}

// Where the red cord's one thin patch is drawn on bridge 3.
pub fn frail_patch(tab: BrowserTab) -> (Text?, Text?) {
  label = css(".dye-red .frail text")
  (tab.attribute(label, "x"), tab.attribute(label, "y"))
}

// The bridges that are built, and apart from those, the ones built with the fewest crossings.
pub fn medals(tab: BrowserTab) -> (List<Text>, List<Text>) {
  (tab.texts(css(".stop.built")), tab.texts(css(".stop.gold")))
}

// The bridges of the journey that have a tassel hanging from them.
pub fn tassels(tab: BrowserTab) -> List<Text> { tab.texts(css(".stop:has(.tassel)")) }

// What a screen reader finds beside the title, by its first words.
pub fn honors(tab: BrowserTab) -> List<Text> {
  var names = List<Text>()
  for place in 1..=tab.count(css(".honors > *")) {
    names.push(tab.name_of(css(".honors > :nth-child({place})")).cut(':').0)
  }

  names
}

// How a first hint ends while the tassel is still to be earned.
pub const warning = " Asking again gives up the tassel."

pub fn lit_knots(tab: BrowserTab) -> Int { tab.count(css(".beacon")) }

// The sections after which a crossing can stay, and those after which one must change. It checks
// that the cable, the tags and their names all say the same, and that there are no other marks.
pub fn marks(tab: BrowserTab) -> (List<Int>, List<Int>) {
  staying = marked_as(tab, "can_stay", "can stay")
  going = marked_as(tab, "must_change", "must change")
  expect tab.count(css(".mark")) == 2 * (staying.size + going.size)
  (staying, going)
}

fn marked_as(tab: BrowserTab, kind: Str, words: Str) -> List<Int> {
  var sections = List<Int>()
  for after in 1..tab.count(css(".ordinal")) {
    if tab.count(css("#mark-{after - 1} .{kind}")) == 0 { continue }
    named = "[aria-label$='section {after}, {words}']"
    expect tab.count(css(".knot.crossed{named}")) == 1
    expect tab.count(css(".tag{named} .{kind}")) == 1
    sections.push(after)
  }

  expect tab.count(css("[aria-label$='{words}']")) == 2 * sections.size
  sections
}
