const sample = """
  \{"name": "Ann", "blank": "", "zero": 0.0, "price": 4.50, "nothing": null, "id": 12345678901234567890,
    "tags": ["a", "b"], "none": [], "user": \{"first-name": "Bo", "ids": [1]}, "twin": \{"ids": [1.0], "first-name": "Bo"}}
  """

// Returns the printed value, or the message.
fn outcome(written: Str) -> Text {
  var input = scan.new(written)
  expression = parse_expression(edit input) catch e { return e.message }
  expect input.is_at_end()
  expression.print(Variables.parse(sample)) catch Unprintable(e) { e.message }
}

test outcome {
  "name"                                   => "Ann"
  "price ~ ' ' ~ id"                       => "4.50 12345678901234567890"
  `user["first-name"] ~ tags[user.ids[0]]` => "Bob"
  `'"' ~ -1.5 ~ true`                      => `"-1.5true`
  "nobody.name or nothing or blank or zero or none or 'default'" => "default"
  "name and tags and 'last'"               => "last"
  "blank and (nobody ~ 'x')"               => ""
  "price == 4.5 and name != 'ann' and nobody == null and user == twin" => "true"
  "zero == '0' or tags == none or not name == 'Ann'" => "false"
  "(blank or 'a') ~ 'b' == 'ab'"           => "true"
  "notes or order"                         => "can't print `notes or order`, which is missing"
  "tags[2]"                                => "can't print `tags[2]`, which is missing"
  "name ~ nothing"                         => "can't print `nothing`, which is null"
  "tags"                                   => "can't print `tags`, which is a list"
  "name ~"                                 => "expected a value"
  "tags.0"                                 => "expected a name"
  "1.2.3"                                  => "expected a number"
  "'open"                                  => "this string has no closing quote"
  "or"                                     => "`or` can't be the name of a variable"
}

expect outcome(each("(", "not ", "a[").repeat(1000)) == "this expression is nested too deeply"
expect Variables.parse(each("[]", "\{", `{"a": 1, "a": 2}`)) fails
