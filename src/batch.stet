// Reads a batch of articles, which is JSON Lines.
import json { Json }
import unicode

type Filled = Text where not unicode.trim(it).is_empty(), "can't be blank"

pub data Incoming { id: Filled, outlet: Filled, published: Moment, headline: Filled, body: Text? }
pub Incoming is Json

// Has a message for every line that's wrong, so that a feed can be mended in one go.
pub data BadLines { messages: List<Text> }

pub fn parse(input: [u8]) -> List<Incoming> {
  var articles = List<Incoming>(), messages = List<Text>(), line_number = 0
  for marked in input.split('\n') {
    line_number += 1
    line = without_byte_order_marks(marked)
    if line.trim().is_empty() { continue }
    article = json.decode<Incoming>(line) catch e {
      messages.push("line {line_number}: {e}")
      continue
    }

    articles.push(article)
  }

  if not messages.is_empty() { fail BadLines { messages } }
  articles
}

// A batch may be several files joined together, each with its own mark, and some of them empty.
fn without_byte_order_marks(line: [u8]) -> [u8] {
  var rest = line
  while rest.strip_prefix("\u{feff}") is some(after) { rest = after }
  rest
}
