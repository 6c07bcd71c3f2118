// The command line and the files. No other module uses a port.
import cli
import io
import ./explain { Selection, explain }
import ./library { Library, Unreadable }
import ./origin { Problem }
import ./page { Page }
import ./render { render }
import ./value { Variables }

// Renders HTML pages from templates and a JSON file. PAGE is the name of a template in FOLDER.
data Options {
  data: cli.File?,  // a JSON object, whose fields are the page's variables
  command: Command,
}

type Command =
  | render(folder: cli.File, page: Text, RenderOptions)    // write the page
  | explain(folder: cli.File, page: Text, ExplainOptions)  // say which template lines produce it

data RenderOptions {
  out: cli.File?,  // save the page here instead of printing it
}

data ExplainOptions {
  at: Position?,  // explain just this line or character of the page
  find: Text?,    // explain just the places where the page has this text
} where at is none or find is none, "give --at or --find, but not both"

type Position = Text where Selection.parse_position(it) is not none, "must be LINE or LINE:COLUMN"

Options is cli.Cli { data as "-d --data FILE", command as "COMMAND" }
RenderOptions is cli.Cli { out as "-o --out FILE" }
ExplainOptions is cli.Cli { at as "--at POSITION", find as "--find TEXT" }

fn ExplainOptions.selection(self) -> Selection {
  if @at is some(position) {
    return Selection.parse_position(position) else panic("Position checks it")
  }

  if @find is some(text) { :matches(text) } else { :everything }
}

table Exit     | code: u8 {
  bad_template | 1
  bad_input    | 2
  lost_output  | 3
}

data Failure { exit: Exit, message: Text }

fn main() -> u8 {
  options = cli.read<Options>("stencil") catch e { return cli.report(e) }
  run(options) catch failure {
    io.print_error("stencil: {failure.message}")
    return failure.exit.code
  }

  0
}

fn run(options: Options) fails Failure {
  // Nothing is written unless the whole page has been rendered.
  claim before io.save_or_print(_, _) { render returned _ }

  // What is written is the rendered page itself, or an explanation.
  claim before write(_, bytes) {
    options.command is :explain(_, _, _)
      or any render(_, _, _) returned page { bytes == page.bytes }
  }

  claim never uses files except [files.read, io.save_or_print]

  match options.command {
    :render(folder, name, RenderOptions { out }) => {
      (library, page) = build(folder.path(), name, options.data)
      if out is some(file) { check_not_input(file, folder.path(), library, options.data) }
      write(out, page.bytes)
    }
    :explain(folder, name, explain_options) => {
      (_, page) = build(folder.path(), name, options.data)
      report = explain(page, explain_options.selection()) catch e {
        fail Failure { exit: :bad_input, message: e.message }
      }

      write(none, report)
    }
  }
}

fn build(folder: Path, page_name: Str, data: cli.File?) -> (Library, Page) fails Failure {
  variables = if data is some(file) { read_data(file) } else { Variables(Map()) }
  {
    library = Library.load(page_name, name => read_template(folder, name))
    page = render(library, page_name, variables)
    (library, page)
  } catch e {
    fail match e {
      Problem(problem) => Failure { exit: :bad_template, message: problem.text() }
      Unreadable(page) => Failure { exit: :bad_input, message: page.text() }
    }
  }
}

fn read_data(file: cli.File) -> Variables fails Failure {
  source = io.read(file.path()) catch e { fail Failure { exit: :bad_input, message: e.unquoted() } }
  Variables.parse(source) catch e {
    fail Failure { exit: :bad_input, message: "{file.text()}: {e}" }
  }
}

fn read_template(folder: Path, name: Str) -> Text fails Unreadable {
  path = folder.inside(name)
    else fail Unreadable { name, reason: "a name is a path inside the folder, with no . or .." }
  io.read_text(path) catch e { fail Unreadable { name, reason: "{e.reason}" } }
}

fn check_not_input(out: cli.File, folder: Path, library: Library, data: cli.File?) fails Failure {
  is_input = {
    library.names()
        .any(name => folder.inside(name) is some(path) and io.is_same_file(out.path(), path))
      or (data is some(file) and io.is_same_file(out.path(), file.path()))
  } catch e {
    fail Failure { exit: :lost_output, message: e.unquoted() }
  }

  if is_input {
    fail Failure { exit: :bad_input, message: "{out.text()} is one of the inputs" }
  }
}

fn write(out: cli.File?, bytes: [u8]) fails Failure {
  io.save_or_print(out?.path(), add => add(bytes)) catch e {
    fail Failure { exit: :lost_output, message: e.unquoted() }
  }
}
