// Walks the templates and writes the page.
import ./library { Library }
import ./origin { Origin, Problem }
import ./page { Page }
import ./template { Node }
import ./value { Variables }

pub fn render(library: Library, page_name: Str, variables: Variables) -> Page fails Problem {
  var page = Page.new()
  for node in library.template(page_name).body { render_node(edit page, node, variables) }
  page.check_end()
  page
}

fn render_node(edit page: Page, node: Node, variables: Variables) {
  origin = Origin { source: node.source }
  match node.action {
    :text(text) => page.add_markup(text, origin)
    :print(expression) => {
      text = expression.print(variables) catch e { fail origin.problem(e.message) }
      page.add_value(text, origin)
    }
  }
}
