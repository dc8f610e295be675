// Lays reports out for a terminal. A headline has a line to itself, and an outlet's name ends its
// line, so that right-to-left text can't reorder the counts and times.
import time
import ./report { Changes, Item, Summary }

const dubai_offset = 4h  // The UAE has no daylight saving time.

pub fn changes(report: Changes) -> Text {
  var out = ""
  add_section(edit out, "NEW", report.new)
  add_section(edit out, "GROWING", report.growing)
  add_section(edit out, "MERGED", report.merged)
  if out.is_empty() { return "Nothing new.\n" }
  "Up to run {report.latest_run}\n{out}"
}

pub fn stories(summaries: [Summary]) -> Text {
  if summaries.is_empty() { return "No stories.\n" }

  var out = ""
  for summary in summaries { add_summary(edit out, summary) }
  out
}

pub fn story(summary: Summary) -> Text {
  var out = ""
  add_summary(edit out, summary)
  out
}

fn add_section(edit out: Text, title: Str, summaries: [Summary]) {
  if summaries.is_empty() { return }
  out.add("\n{title}\n")
  for summary in summaries { add_summary(edit out, summary) }
}

fn add_summary(edit out: Text, summary: Summary) {
  out.add("{summary.story}: {summary.articles.with_noun("article", "articles")}, ")
  out.add(summary.sources.with_noun("independent source", "independent sources"))
  if summary.returned { out.add(", returned") }
  if summary.faded { out.add(", faded") }
  out.add("\n")
  if summary.items.size < summary.articles {
    add_headline(edit out, "began as", summary.first_headline)
  }

  for absorbed in summary.absorbed {
    add_headline(edit out, "absorbed {absorbed.story}, which began as", absorbed.first_headline)
  }

  for item in summary.items { add_headline(edit out, byline(item), item.headline) }
}

fn byline(item: Item) -> Text {
  local = item.published + dubai_offset
  clock = time.time_of_day(local)
  kind = if item.reprint_of is none { "from" } else { "reprint in" }
  "{time.date(local)} {clock.hour.zero_pad(2)}:{clock.minute.zero_pad(2)} {kind} {visible(item.outlet)}"
}

fn add_headline(edit out: Text, label: Str, headline: Str) {
  out.add("  {label}\n    {visible(headline)}\n")
}

// Keeps every character, including the direction marks that Arabic text needs. One that a terminal
// would obey and not show, such as an escape or a line break, is spelled out.
fn visible(text: Str) -> Text {
  claim if is_printable(text) { result == text }

  var shown = ""
  for c in text.chars {
    invariant if is_printable(text) {
      is_printable(_rest) and shown.bytes + _rest.bytes == text.bytes
    }

    if is_control(c) { shown.add("<U+{Int(c).hex(4).upper_ascii()}>") } else { shown.push_char(c) }
  }

  shown
}

spec fn is_printable(text: Str) -> Bool {
  every c in text.chars { c == '\t' or (c >= ' ' and not ('\u{7f}' <= c <= '\u{9f}')) }
}

fn is_control(c: Char) -> Bool {
  c is '\u{0}'..='\u{8}' | '\u{a}'..='\u{1f}' | '\u{7f}'..='\u{9f}'
}

test "a headline keeps its marks, stretching, spaces and direction marks" {
  headline = "\u{200f} عـــاجل:\tأَمْطارٌ  ﻻ تتوقف ٢٤ ساعة \u{202b}OPEC\u{202c} "
  expect visible(headline) == headline
}

test "a headline can't move the cursor or forge a line" {
  expect visible("a\u{1b}[2J\nS9\u{9b}") == "a<U+001B>[2J<U+000A>S9<U+009B>"
}
