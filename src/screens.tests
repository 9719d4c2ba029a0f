// What the scenes share for working the page and reading it back.
import test_server
import test_tabs { BrowserTab, css }
import server/scenarios { wait }
import ../share/parts { Part }
import ./rehearsal { Rehearsal }

// ## Selectors

pub const marking_controls = ".hint button, .fields > *, .opinions button"
pub const links = "nav a"

// One of Stet's own errors or messages, wherever it's drawn. The app's are toasts.
pub const stet_notice = ":is(#notices, .notices) > *"
pub const any_notice = ".toast, {stet_notice}"

// The boxes that notices scroll in. One that's scrolled out of sight covers nothing.
const notice_boxes = ".toasts, #notices, .messages"

pub fn bar(number: Int) -> Text { css("[data-bar=\"{number}\"]") }

// ## Steps

// A touch screen gives the controls more room, and has to be there before the page loads.
pub fn open_on_touch_screen(song: Rehearsal, part: Part) -> BrowserTab {
  song.player(part).open_tab("/", browser: "phone").close()  // This signs that browser in.
  tab = test_tabs.open_blank_tab("phone")
  tab.add_touch_screen()
  tab.visit(song.address())
  tab
}

pub fn mark_by_fields(tab: BrowserTab, first: Str, last: Str, opinion: Str) {
  tab.type("First bar", first)
  tab.type("Last bar", last)
  tab.click(opinion)
}

// Marks the bars while offline, and comes back online once the page has given up on that mark.
pub fn put_on_offer(tab: BrowserTab, first: Str, last: Str, opinion: Str, note: Str) {
  tab.set_network(:offline)
  tab.type("Note", note)
  mark_by_fields(tab, first, last, opinion)
  wait(40s)
  tab.set_network(:ok)
  wait(10s)
}

pub const repeat_field = "The repeat begins at bar"

pub fn begin_copy(tab: BrowserTab, first: Int, last: Int, to: Str) {
  tab.type("First bar", "{first}")
  tab.type("Last bar", "{last}")
  tab.click("Copy to…")
  tab.type(repeat_field, to)
}

// The request is saved, but every reply is lost for a minute.
pub fn click_with_replies_lost(tab: BrowserTab, target: Str) {
  tab.set_network(:lost_reply(test_server.every_time))
  tab.click(target)
  wait(1m)
  tab.set_network(:ok)
  wait(10s)
}

// The request is saved, and the tab goes offline before it has heard so.
pub fn click_and_lose_touch(tab: BrowserTab, target: Str) {
  tab.set_network(:lost_reply(test_server.every_time))
  tab.click(target)
  wait(1s)
  tab.set_network(:offline)
}

// ## What's shown

pub fn listed_handovers(tab: BrowserTab) -> List<Text> { tab.texts(css(".handovers .plain")) }

// What a screen reader is told of each piece of a part's strip.
pub fn strip_labels(tab: BrowserTab, part: Part) -> List<Text> {
  var labels = List<Text>()
  for line in 1..=tab.count(css(".system")) {
    lane = ".system:nth-of-type({line}) [data-part={part.name}]"
    for place in 1..=tab.count(css("{lane} .stretch")) {
      labels.push(tab.name_of(css("{lane} .stretch:nth-child({place})")))
    }
  }

  labels
}

// The bars that each match is drawn over, by comparing its edges with the ruler's on that line.
pub fn drawn_bars(tab: BrowserTab, selector: Str) -> List<(Int, Int)> {
  ruler = tab.bounding_boxes(css(".ruler > span"))
  tab.bounding_boxes(css(selector)).map(box => {
    (bar_under(ruler, box.x + 3.0, box.y), bar_under(ruler, box.x + box.width - 3.0, box.y))
  })
}

fn bar_under(ruler: [test_tabs.BoundingBox], x: F64, y: F64) -> Int {
  (ruler.find_last_where(cell => cell.y < y and cell.x <= x < cell.x + cell.width) else -1) + 1
}

// Whether each match lies wholly within a window of this size.
pub fn is_all_in_view(tab: BrowserTab, selector: Str, width: Int, height: Int) -> Bool {
  tab.bounding_boxes(css(selector)).all(box => {
    0.0 <= box.x <= F64(width) - box.width and 0.0 <= box.y <= F64(height) - box.height
  })
}

pub fn covers_a_control(tab: BrowserTab) -> Bool {
  controls = tab.bounding_boxes(css("{marking_controls}, {links}"))
  tab.bounding_boxes(css(notice_boxes)).any(box => controls.any(control => control.overlaps(box)))
}
