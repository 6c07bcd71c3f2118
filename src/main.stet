// The command line and the files. No other module uses a port.
part build

import cli
import file_changes
import file_details
import io
import system
import ./explain { Selection, explain }
import ./library { Library, Unreadable }
import ./origin { Problem }
import ./page { Page }
import ./page_path { PagePath }
import ./render { render }
import ./site { BuiltPage, Site }
import ./value { Variables }

// Renders HTML pages from templates and a JSON file. PAGE is the name of a template in FOLDER.
data Options {
  data: cli.File?,  // a JSON object, whose fields are the page's variables
  command: Command,
}

type Command =
  | render(folder: cli.File, page: Text, RenderOptions)    // write the page
  | explain(folder: cli.File, page: Text, ExplainOptions)  // say which template lines produce it
  | build(folder: cli.File, plan: Text, BuildOptions)      // save every page of a plan

data RenderOptions {
  out: cli.File?,    // save the page here instead of printing it
  page_path: Text?,  // take PAGE as a plan, and write its page that has this path
}

data ExplainOptions {
  at: Position?,     // explain just this line or character of the page
  find: Text?,       // explain just the places where the page has this text
  page_path: Text?,  // take PAGE as a plan, and explain its page that has this path
} where at is none or find is none, "give --at or --find, but not both"

data BuildOptions {
  out: cli.File,  // the folder that the pages go in
}

type Position = Text where Selection.parse_position(it) is not none, "must be LINE or LINE:COLUMN"

Options is cli.Cli { data as "-d --data FILE", command as "COMMAND" }
RenderOptions is cli.Cli { out as "-o --out FILE", page_path as "--page PATH" }

ExplainOptions is cli.Cli {
  at as "--at POSITION", find as "--find TEXT", page_path as "--page PATH"
}

BuildOptions is cli.Cli { out as "-o --out DIR" }

fn ExplainOptions.selection(self) -> Selection {
  if @at is some(position) {
    return Selection.parse_position(position) else panic("Position checks it")
  }

  if @find is some(text) { :matches(text) } else { :everything }
}

table Exit     | code: u8 {
  bad_template | 1
  bad_input    | 2
  lost_output  | 3
}

data Failure { exit: Exit, message: Text }

fn main() -> u8 {
  options = cli.read<Options>("stencil") catch e { return cli.report(e) }
  run(options) catch e {
    failure = match e {
      Failure(known) => known
      Problem(problem) => Failure { exit: :bad_template, message: problem.text() }
      Unreadable(template) => Failure { exit: :bad_input, message: template.text() }
      io.Error(error) => Failure { exit: :lost_output, message: error.unquoted() }
    }

    io.print_error("stencil: {failure.message}")
    return failure.exit.code
  }

  0
}

// It only fails with an io.Error for the output.
fn run(options: Options) fails Failure | Problem | Unreadable | io.Error {
  // Nothing is written unless the whole page has been rendered.
  claim before io.save_or_print(_, _) { render returned _ }

  // What is written is the rendered page itself, or an explanation.
  claim before write(_, bytes) {
    options.command is :explain(_, _, _)
      or any render(_, _, _, _) returned page { bytes == page.bytes }
  }

  // A build makes and changes nothing until all its pages have been rendered, and saves just those.
  claim before publish(pages, _, _) {
    any Site.render_all(_) returned rendered { pages == rendered }
  }

  claim never uses files except [files.read, io.save_or_print, publish]

  match options.command {
    :render(folder, name, RenderOptions { out, page_path }) => {
      (sources, page) = one_page(folder.path(), name, page_path, options.data)
      if out is some(file) { check_not_input(file, folder.path(), sources, options.data) }
      write(out?.path(), page.bytes)
    }
    :explain(folder, name, explain_options) => {
      (_, page) = one_page(folder.path(), name, explain_options.page_path, options.data)
      report = explain(page, explain_options.selection()) catch e {
        fail Failure { exit: :bad_input, message: e.message }
      }

      write(none, report)
    }
    :build(folder, plan, BuildOptions { out }) =>
      build(folder.path(), plan, options.data, out.path())
  }
}

// Renders the named template, or with `page_path` one page of the named plan. It also returns the
// names that were read.
fn one_page(folder: Path, name: Str, page_path: Text?, data: cli.File?) -> (List<Text>, Page) {
  variables = read_data(data)
  wanted = page_path else {
    library = Library.load(name, source => read_template(folder, source))
    return (library.names(), render(library, name, variables))
  }

  site = Site.load(name, variables, source => read_template(folder, source))
  found = site.plan.entries.first_where(entry => file_name(entry.path) == wanted)
    else fail Failure { exit: :bad_input, message: "{name} gives no page \"{wanted}\"" }
  (site.sources(), site.page(found))
}

// The path as arguments and file calls spell it. There, some private-use characters stand for
// single bytes, so without this, data that has them could name another page's file.
fn file_name(path: PagePath) -> Text { system.decode_file_name(path.text) }

fn read_data(data: cli.File?) -> Variables fails Failure {
  file = data else return Variables(Map())
  source = io.read(file.path()) catch e { fail Failure { exit: :bad_input, message: e.unquoted() } }
  Variables.parse(source) catch e {
    fail Failure { exit: :bad_input, message: "{file.text()}: {e}" }
  }
}

fn read_template(folder: Path, name: Str) -> Text fails Unreadable {
  path = folder.inside(name)
    else fail Unreadable { name, reason: "a name is a path inside the folder, with no . or .." }
  io.read_text(path) catch e { fail Unreadable { name, reason: "{e.reason}" } }
}

fn check_not_input(out: cli.File, folder: Path, sources: [Text], data: cli.File?) fails Failure {
  is_input = {
    sources.any(name => folder.inside(name) is some(path) and io.is_same_file(out.path(), path))
      or (data is some(file) and io.is_same_file(out.path(), file.path()))
  } catch e {
    fail Failure { exit: :lost_output, message: e.unquoted() }
  }

  if is_input { fail replaces_input(out.text()) }
}

fn replaces_input(name: Str) -> Failure {
  Failure { exit: :bad_input, message: "{name} is one of the inputs" }
}

fn write(out: Path?, bytes: [u8]) fails Failure {
  io.save_or_print(out, add => add(bytes)) catch e {
    fail Failure { exit: :lost_output, message: e.unquoted() }
  }
}
