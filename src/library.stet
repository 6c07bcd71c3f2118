// The templates that a page needs.
import ./template { Template }

pub data Unreadable { name: Text, reason: Text }

pub fn Unreadable.text(self) -> Text { "can't read the template \"{@name}\": {@reason}" }

pub type Library { templates: Map<Text, Template> }

// `read` returns the text of the template with a given name.
pub fn Library.load(page_name: Str, read: fn(Str) -> Text fails Unreadable) -> Library {
  var library = Library { templates: Map() }
  library.templates[page_name] = Template.parse(page_name, read(page_name))
  library
}

pub fn Library.names(self) -> List<Text> { @templates.keys() }

pub fn Library.template(self, name: Str) -> read Template {
  from self

  @templates.get(name) else panic("`load` reads every template that is named")
}
