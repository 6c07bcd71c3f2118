// Tries every short JSON string that can be made from scraps of markup and hostile data. The
// library's tokenizer says where the script ends, and its JSON reader says what the string holds.
import json
import html/scan
import ./origin { Problem }
import ./rendering { page_of }
import ./scraps { Scrap, for_each_sequence, scraps_of }

const opening = `<script type="application/json">`

// The script's text and the rest of the page, or none if the page is refused.
fn script_from(scraps: [Scrap]) -> (Text, Text)? {
  var source = "", data = json.object()
  for index, (text, is_data) in scraps {
    source.add(if is_data { "\{\{ v{index} }}" } else { copy text })
    if is_data { data = data.put("v{index}", text) }
  }

  // The second end tag is for a script whose template has a `<!--<script>`.
  template = "{opening}\"{source}\"</script></script>"
  page = page_of([("page", template)], data.finish()) catch Problem(_) { return none }
  text = page.bytes.utf8_lossy()
  end = scan.raw_text_end(text, opening.size, "script")
  (text[opening.size..end], text[end..])
}

// What a JSON reader finds in the string that begins the script.
fn string_in(script: Str) -> Text? { json.try_decode<Text>(script.trim_suffix("</script>")) }

// Compares the page with one that has an `@` for each value.
fn check(scraps: [Scrap]) -> Bool {
  harmless =
    script_from(scraps.map(((text, is_data)) => (if is_data { "@" } else { text }, is_data)))
  (script, rest) = script_from(scraps) else {
    // Whether a page is refused only depends on the data if that is empty.
    expect harmless is none or scraps.has(("", true))
    return false
  }

  (harmless_script, harmless_rest) = harmless else panic("only the data was changed")
  if not harmless_rest.contains("@") { expect rest == harmless_rest }
  pattern = string_in(harmless_script) else return false
  values = scraps.filter(scrap => scrap.1)
  var expected = ""
  for index, markup in pattern.split('@').list() {
    if index > 0 { expected.add(values[index - 1].0) }
    expected.add(markup)
  }

  expect string_in(script) == expected
  true
}

test "no data moves the script's end, and a JSON reader finds each value" {
  set_time_limit(120s)
  start = each("", "<!-- ", "<!--<script> ")
  scraps = scraps_of(
    ["<", "/", "script", ">", "!", "-"],
    ["", "<", "/", "ScRiPt", ">", " ", "!-", "-", "</script", "<script>"],
  )
  var read_count = 0
  for_each_sequence([(start, false)], scraps, 4, string => {
    if check(string) { read_count += 1 }
  })

  expect read_count >= 60_000  // Refusing everything won't do.
}

test "no data ends a string, or joins one of the template's escapes" {
  scraps = scraps_of([`\`, `\"`, "u00", "e9", "n", "&"], ["", `"`, `\`, "n", "41", "\n\u{1b}", "é"])
  var read_count = 0
  for_each_sequence([], scraps, 4, string => {
    if check(string) { read_count += 1 }
  })

  expect read_count >= 20_000
}
