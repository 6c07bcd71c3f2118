import json

fn written(before: Str, value: Str) -> Text {
  escape_json(Hazards([:script_end, :comment_start], before), value).utf8_lossy()
}

test "only quotes, backslashes and control characters need an escape" {
  expect written("", `say "a\n"`) == `say \"a\\n\"`
  expect written("", "\n\r\t\u{0}\u{8}\u{c}\u{1b}\u{1f}") == `\n\r\t\u0000\u0008\u000c\u001b\u001f`

  value = each("", "Ann's Fish & Chips", "Café \u{7f}\u{2028}", "1 < 2 > 0", "<b>a/b</b> -->")
  expect written(each("", "&", "Ann <"), value) == value
}

test written {
  "", "a</script><b>" => `a\u003c/script><b>`
  "", "</ScRiPt <!--" => `\u003c/ScRiPt \u003c!--`
  "", "<<"            => `<\u003c`
  "", "a</scr"        => `a\u003c/scr`
  "", "</scrap> <!->" => "</scrap> <!->"
  "a <", "/script>"   => `\u002fscript>`
  "<", "/"            => `\u002f`
  "<", "/b>"          => "/b>"
  "<!-", "- a"        => `\u002d a`
  "a </SCRIPT", " b"  => `\u0020b`
  "a </script", "é"   => "é"
}

test "the library's JSON reader finds each value" (hazards: Hazards, value: Text) {
  string = concat(["\"", escape_json(hazards, value), "\""])
  expect json.decode<Text>(string) == value
}
