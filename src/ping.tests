// Each address in a ping is a link of its own.
import json
import ./sites { outcome_of }

// Renders the ping with the value in place of each `$`, and returns it or the message.
fn ping_from(pattern: Str, value: Str) -> Text {
  template = "<a ping='{pattern.replace("$", `{{ x }}`)}'>"
  outcome = outcome_of([("page", template)], json.object().put("x", value).finish())
  copy outcome.trim_prefix("<a ping='").trim_suffix("'>").trim_prefix("page:1: ")
}

const folder = "a value in a link's path can't make a . or .., which would name another folder"
const script = "a value can't make, or be part of, a link that begins with javascript:"

test ping_from {
  "/users/$ /count", ".."          => folder
  "/count?a=1 /users/$/seen", ".." => folder
  "/count $", "https://a.test/b c" => "/count https://a.test/b%20c"
  "/count $", "javascript:f()"     => script
  "/count /users/$", "a/b"         => "/count /users/a%2Fb"
  "$ /count $ $", ""               => " /count  "
}
