// Helpers that render templates held in memory.
import json
import ./library { Library, Unreadable }
import ./origin { Problem }
import ./page { Page }
import ./render { render }
import ./value { Variables }

// The first template is the page.
pub fn page_of(templates: [(Str, Str)], data: Str) -> Page {
  template = templates[0].0
  library = Library.load(template, name => {
    found = templates.first_where(((known, _)) => known == name)
      else fail Unreadable { name, reason: "missing" }
    copy found.1
  })

  render(library, template, Variables.parse(data))
}

// Returns the page's text, or the message if it's refused.
pub fn outcome_of(templates: [(Str, Str)], data: Str = `{}`) -> Text {
  page_of(templates, data).bytes.utf8_lossy() catch Problem(problem) { problem.text() }
}

// Renders a template named `page`, which has the value in place of each `$`.
pub fn page_with(template: Str, value: Str) -> Page {
  page_of([("page", template.replace("$", `{{ x }}`))], json.object().put("x", value).finish())
}

// Returns that page's text, or the message if it's refused.
pub fn shown(template: Str, value: Str = "a") -> Text {
  page_with(template, value).bytes.utf8_lossy() catch Problem(problem) { problem.text() }
}

// Like `shown`, for just the text of an attribute. `opening` is the tag, up to its opening quote.
pub fn attribute_shown(opening: Str, pattern: Str, value: Str) -> Text {
  closing = "{opening.last_bytes(1)}>"
  outcome = shown("{opening}{pattern}{closing}", value)
  copy outcome.trim_prefix(opening).trim_suffix(closing).trim_prefix("page:1: ")
}
