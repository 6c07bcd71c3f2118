// Tests of `build`, which run the real main on a simulated machine.
import server/scenarios { CommandResult, check_concurrent, read_file, run_command, write_file }
import ./blog { blog_data, build_blog }

const blog_paths = ["index.html", "posts/tea.html", "posts/fish & chips.html"]

test "a build saves each page as `render --page` prints it" with scenarios {
  with_blog(() => {
    expect run_command(build_blog) == CommandResult {
      stdout: "wrote index.html\nwrote posts/tea.html\nwrote posts/fish & chips.html\n",
    }

    for path in blog_paths {
      expect run_command("render t site.plan -d d.json --page '{path}'")
        == CommandResult { stdout: try read_file("www/site/{path}") }
    }
  })
}

test "a second build saves only what differs, and other files stay" with scenarios {
  with_blog(() => {
    expect run_command(build_blog).exit_code == 0
    write_file("www/site/posts/other.txt", "mine")
    for link in ["/c", "/d"] {
      write_file("d.json", blog_data(link: link))
      expect run_command(build_blog) == CommandResult {
        stdout: "same index.html\nsame posts/tea.html\nwrote posts/fish & chips.html\n",
      }

      expect (try read_file("www/site/posts/fish & chips.html")).contains("href=\"{link}\"")
    }

    expect read_file("www/site/posts/other.txt") == "mine"
  })
}

test "a mistake in the last page, a refusal or a clash makes and changes nothing" with scenarios {
  was_built = each(false, true)
  (data, message) = each(
    (blog_data(link: "javascript:alert(1)", title: "New home"), "posts/fish & chips.html"),
    (blog_data(slug: "../../x", title: "New home"), "site.plan:5"),
    (blog_data(slug: "Tea", title: "New home"), "posts/Tea.html"),
  )
  with_blog(() => {
    if was_built { expect run_command(build_blog).exit_code == 0 }
    write_file("d.json", data)
    outcome = run_without_changes(build_blog)
    expect outcome.exit_code == 1 and outcome.stdout == "" and outcome.stderr.contains(message)
  })
}

test "a build needs --out, and does nothing if it reaches no page" with scenarios {
  with_blog(() => {
    expect run_without_changes("build t site.plan -d d.json").exit_code == 2
    expect run_without_changes("build t gone.plan -o www").exit_code == 2
    write_file("t/site.plan", `{% if false %}{% page "home.html" %}a{% endpage %}{% endif %}`)
    expect run_without_changes(build_blog) == CommandResult {}
  })
}

test "private-use characters in a path can't stand for another page's bytes" with scenarios {
  with_blog(() => {
    write_file("d.json", "\{\"names\": [\"é\", \"\u{10fec3}\u{10fea9}\"]}")
    write_file("t/n", `{{ n }}`)
    write_file(
      "t/site.plan",
      `{% for name in names %}{% page "n" n=loop.index %}{{ name }}{% endpage %}{% endfor %}`,
    )
    expect run_command(build_blog).exit_code == 0
    expect read_file("www/site/é") == "1"
  })
}

// Makes the plan ask for the template a.html at each of these paths.
fn write_plan(paths: [Str]) {
  write_file("t/a.html", "<p>\{\{ 1 }}</p>\n")
  write_file(
    "t/site.plan",
    paths.map(path => "\{% page 'a.html' %}{path}\{% endpage %}\n").join(""),
  )
}

test "a build never replaces an input" with scenarios {
  with_blog(() => {
    write_plan(["b.html", "a.html"])
    expect run_without_changes("build t site.plan --out t")
      == failure(2, "t/a.html is one of the inputs")
    write_file("t/base.html", "A page named d.json can't hold a value.")
    for input in ["d.json", "t/site.plan", "t/base.html"] {
      write_plan(["first", input])
      write_file("t/a.html", `{% extends "base.html" %}`)
      expect run_without_changes("build t site.plan -d d.json -o .")
        == failure(2, "{input} is one of the inputs")
    }
  })
}

test "a file or a folder that's in the way is found before anything is written" with scenarios {
  (existing, message) = each(
    ("www/site/a/b/c/d", "www/site/a/b/c: it's a folder"),
    ("www/site/a/b", "www/site/a/b: it isn't a folder"),
    ("www/site/a", "www/site/a: it isn't a folder"),
    ("www/site", "www/site: it isn't a folder"),
    ("www", "www/site: it isn't a folder"),
  )
  with_blog(() => {
    write_plan(["first/page", "a/b/c"])
    write_file(existing, "mine")
    expect run_without_changes(build_blog) == failure(3, message)
  })
}

test "no page is saved over another on a disk that takes their names for one" with scenarios {
  with_blog(() => {
    scenarios.main_host().edit_disk(disk => { disk.ignores_case = true })
    write_file("t/n", `{{ n }}`)
    write_file("t/site.plan", `{% page "n" n=1 %}É{% endpage %}{% page "n" n=2 %}é{% endpage %}`)
    expect run_command(build_blog) == failure(3, "www/site/é: it already exists")
    expect run_without_changes(build_blog)
      == failure(3, "www/site/é: on this disk, it's also www/site/É")
    expect read_file("www/site/É") == "1"
  })
}

test "two builds into one folder act as if one ran after the other" with scenarios {
  with_blog(() => {
    write_file("e.json", blog_data(link: "/c", title: "New home"))
    check_concurrent(build_blog, "build t site.plan --data e.json --out www/site")
  })
}

test "a site can be built on a disk that has no locks" with scenarios {
  with_blog(() => {
    scenarios.main_host().edit_disk(disk => { disk.has_flock = false })
    expect run_command(build_blog).exit_code == 0
  })
}

fn built_pages(out: Str) -> List<Text?> { blog_paths.map(path => read_file("{out}/{path}")) }

test "a full disk fails a build with 3, and leaves the old pages" with scenarios {
  with_blog(() => {
    expect run_command(build_blog).exit_code == 0
    write_file("d.json", blog_data(link: "/c", title: "New home"))
    scenarios.main_host().edit_disk(disk => { disk.free_bytes = 10 })
    expect run_without_changes(build_blog) == failure(3, "www/site/index.html: the disk is full")
  })
}

test "whatever fails in a build, each page is whole, and the next build finishes" with scenarios {
  with_blog(() => {
    expect run_command("build t site.plan -d d.json -o wanted").exit_code == 0
    wanted = built_pages("wanted")
    write_file("old.json", blog_data(slug: "gone", title: "Old home"))
    expect run_command("build t site.plan -d old.json -o www/site").exit_code == 0
    before = built_pages("www/site")

    outcome = simulate(() => run_command(build_blog))
    for index, page in built_pages("www/site") {
      expect page == wanted[index] or (page == before[index] and outcome.exit_code != 0)
    }

    expect run_command(build_blog).exit_code == 0
    expect built_pages("www/site") == wanted
  })
}

test "the example's plan builds its site" with scenarios {
  scenarios.run(main, autostart: false, files: example, () => {
    expect run_command("build templates site.plan --data data.json --out www").stdout
      == "wrote index.html\nwrote dishes/fish & chips.html\nwrote dishes/soup.html\n"
    expect read_file("www/index.html") == read_file("lunch.html")
    expect (try read_file("www/dishes/soup.html")).contains(
      "<h1>&quot;Soup&quot;</h1>\n<p>£4.00</p>"
    )
  })
}
