// Says which template lines produced a part of a page.
import json
import ./page { Page, Piece }

// Lines and columns are counted from 1, and a column is a character.
pub type Selection = everything | line(Int) | character(line: Int, column: Int) | matches(Text)

// Parses LINE or LINE:COLUMN.
pub fn Selection.parse_position(text: Str) -> Selection? {
  (line, column) = text.cut(':')
  if column is some(digits) {
    :character(try line.to_int(), try digits.to_int())
  } else {
    :line(try line.to_int())
  }
}

pub data NotInPage { message: Text }

pub fn explain(page: Page, selection: Selection) -> Text fails NotInPage {
  text = page.bytes.utf8() else panic("templates and data are UTF-8, and escapes keep them so")
  var is_selected = List.filled(page.pieces.size, false)
  for (start, end) in selected_ranges(text, selection) {
    for index in page.piece_index(start)..=page.piece_index(end - 1) { is_selected[index] = true }
  }

  var report = "", line = 1, column = 1
  for index, piece in page.pieces {
    piece_text = text[piece.start..piece.end]
    if is_selected[index] {
      report.add("{line}:{column} {json.quote(piece_text)}\n{story(piece)}")
    }

    for char in piece_text.chars {
      if char == '\n' { line += 1 }
      column = if char == '\n' { 1 } else { column + 1 }
    }
  }

  report
}

fn story(piece: Piece) -> Text {
  how = match piece.content {
    :markup => ""
    :value(place) => ", a value escaped as {place.description()}"
  }

  var story = "  from {piece.origin.source.text()}{how}\n"
  for step in piece.origin.steps() { story.add("  {step}\n") }
  story
}

// The start and the end of a run of bytes that isn't empty.
type Range = (Size, Size)

fn selected_ranges(text: Str, selection: Selection) -> List<Range> fails NotInPage {
  match selection {
    :everything => if text.is_empty() { [] } else { [(0, text.size)] }
    :line(line) => [line_range(text, line)]
    :character(line, column) => [character_range(text, line, column)]
    :matches(wanted) => match_ranges(text, wanted)
  }
}

// A line includes its line break.
fn line_range(text: Str, line: Int) -> Range fails NotInPage {
  var start = 0, number = 1
  while start < text.size {
    end = if text[start..].find('\n') is some(index) { start + index + 1 } else { text.size }
    if number == line { return (start, end) }
    start = end
    number += 1
  }

  fail NotInPage { message: "the page has no line {line}" }
}

fn character_range(text: Str, line: Int, column: Int) -> Range fails NotInPage {
  (line_start, line_end) = line_range(text, line)
  var start = line_start, number = 1
  for char in text[line_start..line_end].chars {
    if number == column { return (start, start + char.utf8_size()) }
    start += char.utf8_size()
    number += 1
  }

  fail NotInPage { message: "line {line} of the page has no column {column}" }
}

fn match_ranges(text: Str, wanted: Str) -> List<Range> fails NotInPage {
  if wanted.is_empty() { fail NotInPage { message: "there is no text to find" } }
  var ranges = List<Range>(), at = 0
  while text.bytes[at..].find_bytes(wanted) is some(index) {
    ranges.push((at + index, at + index + wanted.size))
    at += index + wanted.size
  }

  if ranges.is_empty() {
    fail NotInPage { message: "the page doesn't contain {json.quote(wanted)}" }
  }

  ranges
}
