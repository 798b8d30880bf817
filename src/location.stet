// Says where a mistake is in the pond's JSON.
import json
import scan

// A step of a path. A member has no name until one has been read.
type Step = item(Int) | member(Str?)

// The adviser chooses the names in these lists.
const named_lists: List<Text> = ["diet_percent", "young_per_fish", "harvest_per_kg", "feed_per_kg"]

// The library's own text is for logs, so it hides names. Some of its reasons repeat the line.
pub fn describe(e: json.Error, source: [u8]) -> Text {
  offset = e.offset else return e.public_message()
  line = "line {scan.position(source.utf8_lossy(), offset).line}"
  reason = "{e.reason}".trim_prefix("{line}: ").replace("at {line}, ", "at ")
  path = entry_at(source, offset) else e.path
  if path.is_empty() { "{line}: {reason}" } else { "{line}: \"{path}\": {reason}" }
}

// Returns the path of the share or the price that this offset is in, if any. The library cuts a
// long name short, and has no path for a figure that isn't JSON, such as 97%.
fn entry_at(source: [u8], offset: Size) -> Text? {
  var path = "", is_in_list = false
  for step in steps_to(source, offset) {
    match step {
      :item(index) => path.add("[{index}]")
      :member(name) => {
        path.add(".{try name}")
        if is_in_list { return path.trim_prefix(".") }
      }
    }

    is_in_list = step is :member(some(field)) and named_lists.has(field)
  }

  none
}

// Follows the JSON as far as the offset, and through a name that begins there.
fn steps_to(source: [u8], offset: Size) -> List<Step> {
  var steps = List<Step>(), at = 0
  while source.get(at) is some(byte) and (at < offset or (at == offset and byte == '"')) {
    match byte {
      '[' => steps.push(:item(0))
      '{' => steps.push(:member(none))
      ']' | '}' => _ = steps.pop()
      ',' => if steps.pop() is some(step) {
        steps.push(if step is :item(index) { :item(index + 1) } else { :member(none) })
      }
      '"' => {
        start = at + 1
        at = closing_quote(source, start) else break
        if steps.last() is some(:member(none)) {
          steps[steps.size - 1] = :member(source[start..at].utf8())
        }
      }
      else => {}
    }

    at += 1
  }

  steps
}

fn closing_quote(source: [u8], start: Int) -> Int? {
  var at = start
  while try source.get(at) != '"' {
    at += if source[at] == '\\' { 2 } else { 1 }
  }

  at
}
