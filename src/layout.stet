// Lays reports out for a terminal. A headline has a line to itself, and an outlet's name ends its
// line, so that right-to-left text can't reorder the counts and times.
import time
import ./report { Changes, Item, Summary }

const dubai_offset = 4h               // The UAE has no daylight saving time.
const calendar_cycle = 24h * 146_097  // Dates repeat every 400 years.

// The text has the story's identifier and counts, and each of its articles' headlines.
spec fn shows(text: [u8], summary: Summary) -> Bool {
  has_part(
    text,
    "{summary.story}: {summary.articles.with_noun("article", "articles")}, {summary.sources.with_noun("independent source", "independent sources")}".bytes,
  ) and every item in summary.items { shows_headline(text, item.headline) }
}

// The headline has a line to itself, with every character, unless one has to be spelled out.
spec fn shows_headline(text: [u8], headline: Str) -> Bool {
  if is_printable(headline) { has_part(text, "\n    ".bytes + headline.bytes + "\n".bytes) }
}

spec fn has_part(text: [u8], part: [u8]) -> Bool {
  opaque

  any at in 0..=text.size { appears_at(text, part, at) }
}

proof fn part_stays(text: [u8], longer: [u8], part: [u8]) {
  about has_part(text, part), has_part(longer, part)
  claim if has_part(text, part) and text.is_prefix_of(longer) { has_part(longer, part) }
}

proof fn part_is_there(before: [u8], part: [u8]) {
  claim has_part(before + part, part)

  prove appears_at(before + part, part, before.size)
}

pub fn changes(report: Changes, with_ids: Bool) -> Text {
  claim every summary in report.new + report.growing + report.merged + report.shrunk {
    shows(result.bytes, summary)
  }

  if report.new.is_empty()
      and report.growing.is_empty()
      and report.merged.is_empty()
      and report.shrunk.is_empty() {
    return "Nothing new.\n"
  }

  var out = "Up to run {report.latest_run}\n"
  add_section(edit out, "NEW", report.new, with_ids)
  add_section(edit out, "GROWING", report.growing, with_ids)
  add_section(edit out, "MERGED", report.merged, with_ids)
  add_section(edit out, "SHRUNK", report.shrunk, with_ids)
  out
}

pub fn stories(summaries: [Summary], with_ids: Bool) -> Text {
  claim every summary in summaries { shows(result.bytes, summary) }

  if summaries.is_empty() { return "No stories.\n" }

  var out = ""
  add_summaries(edit out, summaries, with_ids)
  out
}

pub fn story(summary: Summary, with_ids: Bool) -> Text {
  claim shows(result.bytes, summary)

  var out = ""
  add_summary(edit out, summary, with_ids)
  out
}

fn add_section(edit out: Text, title: Str, summaries: [Summary], with_ids: Bool) {
  if summaries.is_empty() { return }
  out.add("\n{title}\n")
  add_summaries(edit out, summaries, with_ids)
}

fn add_summaries(edit out: Text, summaries: [Summary], with_ids: Bool) {
  claim (old out).bytes.is_prefix_of(out.bytes)
    and every summary in summaries { shows(out.bytes, summary) }

  for summary in summaries { add_summary(edit out, summary, with_ids) }
}

fn add_summary(edit out: Text, summary: Summary, with_ids: Bool) {
  claim (old out).bytes.is_prefix_of(out.bytes) and shows(out.bytes, summary)

  out.add("{summary.story}: {summary.articles.with_noun("article", "articles")}, ")
  out.add(summary.sources.with_noun("independent source", "independent sources"))
  spec counted = out.bytes
  proof part_is_there((old out).bytes, counted[(old out).size..])
  prove has_part(
    counted,
    "{summary.story}: {summary.articles.with_noun("article", "articles")}, {summary.sources.with_noun("independent source", "independent sources")}".bytes,
  )
  if summary.returned { out.add(", returned") }
  if summary.faded { out.add(", faded") }
  out.add("\n")
  if summary.items.size < summary.articles {
    add_headline(edit out, "began as", summary.first_headline)
  }

  for absorbed in summary.absorbed {
    add_headline(edit out, "absorbed {absorbed.story}, which began as", absorbed.first_headline)
  }

  for item in summary.items {
    add_headline(edit out, byline(item, with_ids), item.headline)
  }
}

fn byline(item: Item, with_id: Bool) -> Text {
  id = if with_id { "[{visible_id(item.id)}] " } else { "" }
  moved = if item.moved_from is some(story) { "moved from {story}: " } else { "" }
  kind = if item.reprint_of is none { "from" } else { "reprint in" }
  "{id}{moved}{dubai_time(item.published)} {kind} {visible(item.outlet)}"
}

// std/time only has the years 0 to 9999, so the date is found in the 400 years from 1970.
fn dubai_time(moment: Moment) -> Text {
  cycles = moment.seconds().floor_div(calendar_cycle.seconds())
  local = moment - calendar_cycle * cycles + dubai_offset
  (date, clock) = (time.date(local), time.time_of_day(local))
  year = date.year + 400 * cycles
  width = if year < 0 { 5 } else { 4 }
  day = "{year.zero_pad(width)}-{date.month.zero_pad(2)}-{date.day.zero_pad(2)}"
  "{day} {clock.hour.zero_pad(2)}:{clock.minute.zero_pad(2)}"
}

fn add_headline(edit out: Text, label: Str, headline: Str) {
  claim (old out).bytes.is_prefix_of(out.bytes) and shows_headline(out.bytes, headline)

  out.add("  {label}")
  proof part_is_there(out.bytes, "\n    ".bytes + headline.bytes + "\n".bytes)
  out.add("\n    {visible(headline)}\n")
}

// Keeps every character, including the direction marks that Arabic text needs. One that a terminal
// would obey and not show, such as an escape or a line break, is spelled out.
fn visible(text: Str) -> Text {
  claim if is_printable(text) { result == text }

  var shown = ""
  for c in text.chars {
    invariant if is_printable(text) {
      is_printable(_rest) and shown.bytes + _rest.bytes == text.bytes
    }

    if is_control(c) { shown.add("<U+{Int(c).hex(4).upper_ascii()}>") } else { shown.push_char(c) }
  }

  shown
}

// An editor has to type an id exactly, and couldn't tell a tab from spaces.
fn visible_id(id: Str) -> Text { visible(id).replace("\t", "<U+0009>") }

spec fn is_printable(text: Str) -> Bool {
  every c in text.chars { c == '\t' or (c >= ' ' and not ('\u{7f}' <= c <= '\u{9f}')) }
}

fn is_control(c: Char) -> Bool {
  c is '\u{0}'..='\u{8}' | '\u{a}'..='\u{1f}' | '\u{7f}'..='\u{9f}'
}

test "a headline keeps its marks, stretching, spaces and direction marks" {
  headline = "\u{200f} عـــاجل:\tأَمْطارٌ  ﻻ تتوقف ٢٤ ساعة \u{202b}OPEC\u{202c} "
  expect visible(headline) == headline
}

test "a headline can't move the cursor or forge a line" {
  expect visible("a\u{1b}[2J\nS9\u{9b}") == "a<U+001B>[2J<U+000A>S9<U+009B>"
}

type Seconds = Int where -500_000_000_000 <= it <= 500_000_000_000  // over 15,000 years each way

// A Moment prints itself in any year, as in +010000-01-01T03:59:59.000Z.
test "any date is shown four hours ahead of UTC" (seconds: Seconds) {
  published = Moment.from_seconds(seconds)
  item = Item { id: "1", outlet: "a", published, headline: "", reprint_of: none, moved_from: none }
  exact = "{published + 4h}"
  (year, rest) = (exact[..exact.size - 20], exact[exact.size - 20..exact.size - 8])
  digits = year.trim_chars(ascii_set("+-")).to_int() else panic("a year is a number")
  sign = if year.starts_with("-") { "-" } else { "" }
  expect byline(item, with_id: false) == "{sign}{digits.zero_pad(4)}{rest.replace("T", " ")} from a"
}
