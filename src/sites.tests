// Helpers that render templates held in memory.
import ./library { Library, Unreadable }
import ./origin { Problem }
import ./page { Page }
import ./render { render }
import ./value { Variables }

// The first template is the page.
pub fn page_of(templates: [(Str, Str)], data: Str) -> Page {
  template = templates[0].0
  library = Library.load(template, name => {
    found = templates.first_where(((known, _)) => known == name)
      else fail Unreadable { name, reason: "missing" }
    copy found.1
  })

  render(library, template, Variables.parse(data))
}

// Returns the page's text, or the message if it's refused.
pub fn outcome_of(templates: [(Str, Str)], data: Str = `{}`) -> Text {
  page_of(templates, data).bytes.utf8_lossy() catch Problem(problem) { problem.text() }
}
