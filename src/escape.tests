import html

fn escaped_text(place: Place, value: Str) -> Text { escape(place, value).utf8_lossy() }

test escaped_text {
  :text, `<b>"Tom" & 'Jo'</b>`                  => "&lt;b&gt;&quot;Tom&quot; &amp; &#39;Jo&#39;&lt;/b&gt;"
  :text, "&amp; café"                           => "&amp;amp; café"
  :text, "\r\u{0}"                              => "\r\u{0}"
  :attribute, `" onclick="x`                    => "&quot; onclick=&quot;x"
  :attribute, "\u{1b}$B"                        => "&#27;$B"
  :whole_link, "https://a.test/x y?b=1&c=é#top" => "https://a.test/x%20y?b=1&amp;c=%C3%A9#top"
  :whole_link, "/already%20encoded"             => "/already%20encoded"
  :whole_link, "\t\\\"'<"                       => "%09%5C%22&#39;%3C"
  :link_part, "a/b?c=d&e 100%"                  => "a%2Fb%3Fc%3Dd%26e%20100%25"
  :link_part, ""                                => ""
}

test "the library's decoders read each value back" (value: Text) {
  expect html.unescape(escaped_text(:text, value)) == value
  expect html.unescape_attribute(escaped_text(:attribute, value)) == value
  expect escape(:link_part, value).percent_decode() == value.bytes
}

test "a link that is already encoded isn't encoded again" (value: Text) {
  link = html.unescape_attribute(escaped_text(:whole_link, value))
  expect html.unescape_attribute(escaped_text(:whole_link, link)) == link
}
