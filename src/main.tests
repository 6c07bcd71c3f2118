// Tests of `render` and `explain`, and the helpers that run the real main on a simulated machine.
import server/scenarios {
  CommandResult, check_all_or_nothing, check_concurrent, read_file, run_command, write_file,
}
import ./blog { blog_files }

pub fn with_site(scene: fn()) {
  files = [
    ("site/hello.html", "<h1>Hello, \{\{ name }}</h1>\n"),
    ("site/broken.html", "<h1>Hello</h1>\n<p id=\{\{ name }}>\n"),
    ("ann.json", `{"name": "Ann & Co"}`),
    ("bo.json", `{"name": "Bo"}`),
    ("list.json", "[]"),
    ("old.html", "the old page"),
  ]

  scenarios.run(main, autostart: false, files: files.map(x => (x.0, x.1.bytes)), scene)
}

pub fn with_blog(scene: fn()) {
  files = blog_files()
  scenarios.run(main, autostart: false, files: files.map(x => (x.0[..], x.1.bytes)), scene)
}

pub fn failure(exit_code: Int, message: Str) -> CommandResult {
  CommandResult { exit_code, stderr: "stencil: {message}\n" }
}

// Saves the template under this name, and renders it.
pub fn run_page(template: Str, data: Str = `{}`, name: Str = "a.html") -> CommandResult {
  write_file("site/{name}", template)
  write_file("d.json", data)
  run_command("render site {name} --data d.json")
}

// Runs a command that mustn't make or change any file or folder.
pub fn run_without_changes(command: Str) -> CommandResult {
  _ = run_command("--help")  // The fake disk only lists the scene's folders after a first run.
  before = scenarios.main_host().edit_disk(disk => (disk.files, disk.folders))
  outcome = run_command(command)
  expect scenarios.main_host().edit_disk(disk => (disk.files, disk.folders)) == before
  outcome
}

test "a page is printed or saved" with scenarios {
  with_site(() => {
    expect run_command("render site hello.html --data ann.json")
      == CommandResult { stdout: "<h1>Hello, Ann &amp; Co</h1>\n" }
    expect run_command("render site hello.html -d bo.json -o old.html") == CommandResult {}
    expect read_file("old.html") == "<h1>Hello, Bo</h1>\n"
  })
}

test "a page is explained" with scenarios {
  with_site(() => {
    command = "explain site hello.html -d bo.json"
    name = "1:12 \"Bo\"\n  from hello.html:1, a value escaped as text\n"
    expect run_command("{command} --at 1:13") == CommandResult { stdout: name }
    expect run_command("{command} --find Bo") == CommandResult { stdout: name }
    expect run_command("{command} --at 1") == run_command(command)
    expect run_command("{command} --at 2") == failure(2, "the page has no line 2")
    expect run_command("{command} --at 1:x").stderr.contains("must be LINE or LINE:COLUMN")
    expect run_command("{command} --at 1 --find Bo").stderr.contains("but not both")
  })
}

test "a mistake in a template writes nothing" with scenarios {
  with_site(() => {
    refused =
      failure(1, "broken.html:2: put quotes around the id attribute, since it holds a value")
    expect run_command("render site broken.html -d ann.json") == refused
    expect run_command("render site broken.html -d ann.json -o old.html") == refused
    expect read_file("old.html") == "the old page"
    expect run_command("render site hello.html")
      == failure(1, "hello.html:1: can't print `name`, which is missing")
  })
}

test "a value that would steer a link or run as code is refused, with its line" with scenarios {
  (tag, value) = each(
    (`<img srcset="{{ p }}">`, "a.png 1x, b.png 2x"),
    (`<meta http-equiv="refresh" content="0;url={{ p }}">`, "javascript:alert(1)"),
    (`<a href="https://a.test{{ p }}">x</a>`, ".b.test"),
    (`<div x-data="{n: '{{ p }}'}"></div>`, "'+alert(1)+'"),
  )
  with_site(() => {
    outcome = run_page("<p>Cats</p>\n{tag}\n", "\{\"p\": \"{value}\"}")
    expect outcome.exit_code == 1 and outcome.stdout == ""
    expect outcome.stderr.starts_with("stencil: a.html:2: a value can't")
  })
}

test "inputs that can't be used, and output that can't be saved" with scenarios {
  with_site(() => {
    expect run_command("render site gone.html")
      == failure(2, `can't read the template "gone.html": no such file or folder`)
    expect run_command("render site ../old.html") == failure(
      2,
      `can't read the template "../old.html": a name is a path inside the folder, with no . or ..`,
    )
    expect run_command("render site hello.html -d gone.json")
      == failure(2, "gone.json: no such file or folder")
    expect run_command("render site hello.html -d list.json")
      == failure(2, "list.json: must be an object")
    expect run_command("render site hello.html -d bo.json -o gone/a.html")
      == failure(3, "gone/a.html: no such file or folder")
    expect run_command("render site").exit_code == 2
  })
}

test "the page never replaces an input" with scenarios {
  with_site(() => {
    for out in ["bo.json", "site/hello.html"] {
      expect run_command("render site hello.html -d bo.json -o {out}")
        == failure(2, "{out} is one of the inputs")
    }
  })
}

test "whatever fails, the saved page is the old one or the new one" with scenarios {
  with_site(() => check_all_or_nothing("render site hello.html -d ann.json -o old.html"))
}

test "two runs that save the same page act as if one ran after the other" with scenarios {
  with_site(
    () => check_concurrent(
      "render site hello.html -d ann.json -o old.html",
      "render site hello.html -d bo.json -o old.html",
    )
  )
}

const example: [(Str, [u8])] = embed "../example/"

test "the example gives the page that is saved beside it" with scenarios {
  scenarios.run(main, autostart: false, files: example, () => {
    expect run_command("render templates lunch.html --data data.json")
      == CommandResult { stdout: try read_file("lunch.html") }
  })
}
