// A plan's pages, with all the templates that they need.
import ./library { Library, Unreadable }
import ./origin { Problem }
import ./page { Page }
import ./page_path { PagePath }
import ./plan { Entry, Plan }
import ./render { Planned, render }
import ./template { Template }
import ./value { Variables }

pub type Site { pub readonly plan: Plan, plan_name: Text, library: Library }

// `read` is as for `Library.load`. This only fails with Unreadable for the plan itself.
pub fn Site.load(plan_name: Str, data: Variables, read: fn(Str) -> Text fails Unreadable) -> Site
    fails Problem | Unreadable {
  parsed = Template.parse(plan_name, read(plan_name), :plan)
  library = Library.load_all(parsed.references(), read)
  Site { plan: Plan.follow(parsed, data), plan_name, library }
}

// The names of the plan and of every template that was read.
pub fn Site.sources(self) -> List<Text> { @library.names() + [@plan_name] }

pub fn Site.page(self, entry: Entry) -> Page fails Problem {
  planned = Planned { path: entry.path.text, trail: entry.origin.follow(:page(entry.template)) }
  render(@library, entry.template, entry.variables, planned) catch problem {
    fail problem.origin.problem("{problem.message} (in the page \"{entry.path.text}\")")
  }
}

// This leaves out a page's pieces, which can take far more memory than its bytes.
pub data BuiltPage { path: PagePath, bytes: List<u8> }

pub fn Site.render_all(self) -> List<BuiltPage> fails Problem {
  // Each page of the plan is there, in order, and is what `page` gives for it alone.
  claim if succeeds {
    result.size == @plan.entries.size and every i, entry in @plan.entries {
      result[i].path == entry.path and @page(entry) returns page and result[i].bytes == page.bytes
    }
  }

  @plan.entries.map(entry => BuiltPage { path: entry.path, bytes: @page(entry).bytes })
}
