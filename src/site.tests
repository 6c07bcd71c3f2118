// One page of a site, as `render --page` and `explain --page` give it.
import server/scenarios { CommandResult, run_command, write_file }
import ./blog { blog_data }
import ./main { failure, with_blog }

const fish = "t site.plan --data d.json --page 'posts/fish & chips.html'"

test "a page of a plan sees the data and its arguments, and no loop variable" with scenarios {
  with_blog(() => {
    expect run_command("render {fish}") == CommandResult {
      stdout: "<title>Fish &lt;3</title>\n<a href=\"/a%20b\">Ann</a>\n<p>no p, no loop</p>\n",
    }
  })
}

test "an explanation goes on into the plan" with scenarios {
  with_blog(() => {
    story = """
      2:10 "/a%20b"
        from post.html:3, a value escaped as a link
        via block body at base.html:2
        via extends "base.html" at post.html:1
        via page "post.html" at site.plan:4
        via item 3 of posts at site.plan:2
      """
    expect run_command("explain {fish} --at 2:12") == CommandResult { stdout: "{story}\n" }
  })
}

test "a message names the page and goes on into the plan, however long its trail is"
    with scenarios {
  with_blog(() => {
    in_plan = "\n  via page \"post.html\" at site.plan:4\n  via item 3 of posts at site.plan:2"
    write_file("t/post.html", `{{ p }}`)
    expect run_command("render {fish}") == failure(
      1,
      "post.html:1: can't print `p`, which is missing (in the page \"posts/fish & chips.html\"){in_plan}",
    )
    write_file("t/post.html", `{% component "post.html" %}{% endcomponent %}`)
    expect run_command("render {fish}").stderr.ends_with("\n  and 2990 more{in_plan}\n")
  })
}

test "--page checks every path and template, and renders only its own page" with scenarios {
  command = "{each("render", "explain")} t site.plan -d d.json --page posts/tea.html"
  with_blog(() => {
    write_file("d.json", blog_data(link: "javascript:alert(1)"))
    expect run_command(command).exit_code == 0
    write_file("d.json", blog_data(slug: "../../x"))
    expect run_command(command).stderr.starts_with("stencil: site.plan:5: a value in a path")
    write_file("d.json", blog_data(slug: "Tea"))
    expect run_command(command).stderr.starts_with("stencil: site.plan:4: two pages clash")
    write_file("d.json", blog_data())
    scenarios.remove_file("t/home.html")
    expect run_command(command)
      == failure(1, `site.plan:1: can't read the template "home.html": no such file or folder`)
  })
}

test "--page needs a plan, and a path that it gives" with scenarios {
  with_blog(() => {
    for path in ["posts/soon.html", "INDEX.html", "./index.html", "posts"] {
      expect run_command("render t site.plan -d d.json --page {path}")
        == failure(2, "site.plan gives no page \"{path}\"")
    }

    expect run_command("render t gone.plan --page a").exit_code == 2
    expect run_command("render t home.html --page a")
      == failure(1, "home.html:1: a plan can't have the tag `extends`")
    expect run_command("render t site.plan")
      == failure(1, "site.plan:1: a template can't have the tag `page`")
    write_file("t/own.plan", `{% page "own.plan" %}a{% endpage %}`)
    expect run_command("render t own.plan --page a")
      == failure(1, "own.plan:1: a template can't have the tag `page`")
  })
}

test "a page of a plan never replaces one of the site's inputs" with scenarios {
  with_blog(() => {
    for out in ["d.json", "t/site.plan", "t/base.html", "t/home.html"] {
      expect run_command("render {fish} -o {out}") == failure(2, "{out} is one of the inputs")
    }
  })
}
