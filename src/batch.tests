import tasks

const line =
  `{"id":"1","outlet":"المرفأ","published":"1970-01-01T04:00:00+04:00","headline":" خَبَـر "}`

fn problems(input: [u8]) -> List<Text> {
  _ = parse(input) catch e { return e.messages }
  []
}

test "an article is read exactly as it was sent" {
  expect parse(line) == [
    Incoming {
      id: "1",
      outlet: "المرفأ",
      published: Moment.epoch(),
      headline: " خَبَـر ",
      body: none,
    },
  ]
}

test "blank lines, a byte-order mark and other fields are skipped" {
  with_url = line.replace(`"id"`, `"url":"x","body":null,"id"`)
  expect parse("\u{feff}{line}\r\n\r\n{with_url}\n").size == 2
  expect parse("").is_empty()
}

test "a byte-order mark doesn't make a bad line of a blank one" {
  expect parse("\u{feff}").is_empty()
  expect parse("\u{feff}\r\n{line}\r\n").size == 1
}

table Content | text: Str {
  article     | line
  empty       | ""
  spaces      | " \t"
}

data Export { has_mark: Bool, is_crlf: Bool, lines: List<Content> }

test "however its files were written and joined, a batch has just their articles" (
  files: List<Export>,
) {
  var input = ""
  for file in files {
    if file.has_mark { input.add("\u{feff}") }
    for content in file.lines {
      input.add("{content.text}{if file.is_crlf { "\r\n" } else { "\n" }}")
    }
  }

  expect parse(input).size == files.sum(file => file.lines.count(content => content == :article))
}

test "every bad line is named" {
  lines = [
    line.replace(" خَبَـر ", "\u{a0}"),
    copy line,
    line.replace("+04:00", ""),
    line.replace(`"id":"1",`, ""),
  ]
  expect problems(lines.join("\n")) == [
    `line 1: "headline": can't be blank`,
    `line 3: "published": must be a date and time, such as 2026-01-02T03:04:05Z`,
    `line 4: "id": is needed`,
  ]
}

test "damaged input is read or refused" (position: u16, new_byte: u8?) {
  var input = copy line.bytes
  at = Int(position) % input.size
  if new_byte is some(byte) { input[at] = byte } else { input.truncate(at) }
  _ = tasks.isolated(limits: tasks.Limits { cpu: :total(1s) }, () => problems(input).size)
}
