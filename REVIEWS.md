# Reviews

## 2027-01-07, at 544f718

Two bugs were found, both in rare markup. No data opened a tag, left a JSON string or lost a page.

### What was tried
- 60,000 generated JSON strings with hostile data, in plain HTML, `<noscript>`, `<select>`,
  `<template>` and SVG. A separate script tokenizer and Python's JSON reader agreed with all 50,000
  that rendered.
- 20,000 generated templates against the program from before JSON strings (df51f19). The 9,000 that
  rendered then are the same now.
- Links, `srcset`, refreshes, fragments passed through two components, `parent` in a fragment, CR LF,
  odd numbers, broken data files, and the edges of `--at` and `--find`.
- Builds with 255-byte names, symbolic and hard links, pipes, an input as the output, four at once,
  a signal partway, and a failing write.
- 200,000 values in a page or in one attribute, 50,000 pages, 2,000 layouts and endless recursion.
  None took over about 5 seconds, or panicked.

Not tried: a real browser, a disk that ignores capitals, and files that the user may not write.

### Bugs
1. **In a `ping` with several addresses, data can lead one to another site, or out of its folder.**

   | Template | Data | The page, with exit code 0 |
   |-|-|-|
   | `<a ping="/count /{{ lang }}/{{ page }}">` | `{"lang": "", "page": "evil.test"}` | `<a ping="/count //evil.test">` |
   | `<a ping="/count?a=1 /users/{{ id }}/seen">` | `{"id": ".."}` | `<a ping="/count?a=1 /users/../seen">` |
   | `<a ping="/users/{{ id }} /count">` | `{"id": ".."}` | `<a ping="/users/.. /count">` |

   Each should be refused with exit code 1, as such an address is when it's alone in the `ping`.
   NOTES.md says that a value can't make part of a path into a host, or be in a `..`. It also says
   that a `ping` is escaped as one link, but a browser posts to each address, so the first page
   reports every click to a site that the data chose. Once this is mended, take the exception for
   `ping` out of "Only tested" in README.md.

2. **A value is refused in an HTML JSON script inside SVG or MathML.** With `{"x": "Tea"}`:

       <svg><foreignObject><div><script type="application/ld+json">{"name": "{{ x }}"}</script></div></foreignObject></svg>

   This should render with `"name": "Tea"`. The ticket allows a value in any script of that type, and
   README.md and NOTES.md leave out only SVG's own, which this isn't. It exits with 1 and says
   "a value can't go inside <script>, where HTML's escapes don't work". So it does in `<svg><desc>`
   and `<math><mtext>`. With `<section>` in place of the `<div>`, it renders.

### For the owner to decide
Each of these was seen, and could hurt a user, but is a named gap or could be what you want.
- **Data can reach code that a framework runs.** `hx-vals="{{ x }}"` takes `js:a:alert(1)`, and
  `hx-trigger="click[{{ x }}]"` takes `alert(1)`. So do `hx-vars`, `hx-headers`, Vue's `#default` and
  `.prop`, and `ng-click`. The refusal of `hx-on` and `v-` may suggest that htmx and Vue are covered.
  Data's own `{{ … }}` also stays in text, where Vue would run it if it's mounted there.
- **Data can choose a stylesheet or a frame.** `<link rel=stylesheet href="{{ x }}">` and
  `<iframe src="{{ x }}">` take `//evil.test/x`. And `<script type="{{ x }}">` lets data decide
  whether the template's script runs.
- **Data can change a host that has a later dot.** With `.evil`, `https://a.test{{ x }}.zip` becomes
  `https://a.test.evil.zip`. The same goes for the domain in `mailto:ann@a.test{{ x }}`.
- **Minified CSS can swallow part of a page, with exit code 0.** The `{#` below begins a comment that
  runs to the end of `{# note #}`, so the heading is lost. With no later comment, it's an error.

      <style>@media print{#nav{display:none}}</style>
      <h1>Hello</h1>
      {# note #}
      <style>p{margin:0}</style>

- **`build` replaces a template that the plan doesn't lead to,** if DIR is FOLDER and a page has that
  name. README.md says that "the site's templates" are safe, and only NOTES.md says which those are.
- **Some text isn't read back exactly.** Half of a surrogate pair in the data file, such as
  `"\ud800"`, becomes U+FFFD with no warning, even in a JSON string. The limits on CR, NUL and
  `<pre></>` are as README.md says.
- **A refused link names the line of its closing quote, and not the value's.** If a layout has
  `href="{% block url %}{% endblock %}"` and a page fills that with a `javascript:` value, the message
  names the layout's line, and not the line that has the value.
- **An interrupted build leaves hidden `.NAME.….saving~` files in DIR,** 30 to 70 after Ctrl-C in a
  large one. A later build of the same plan removed them, but a build without those pages didn't,
  so they could be published.

## 2027-01-07, a second review, at 9d6a9ea

Three more bugs were found, all on rare input. The two above are still there. No data opened a tag,
and no input or page was lost.

### What was tried
- 15,000 generated templates with dashes, lone tags, comments, `verbatim`, CR LF and wide characters.
  A separate model agreed with `explain` on all their text, template lines and page positions.
- 50,000 broken templates and odd links. None panicked, and each error named a line.
- About 100 cases by hand, on other schemes, percent escapes, attributes and SVG. Also huge exponents,
  and data files with a byte-order mark, bad UTF-8, a repeated key or a missing end.
- FOLDER, DIR and the data inside one another, through links and `..`, and data from a pipe. Also file
  modes, a path of 5,000 bytes, few open files, and four `render --out` to one file at once.
- 400 MB of data, a million keys, a 100 MB template, 100,000 blocks and 20,000 components, each in
  about a second or less. Nested loops that compare 9 million pairs took 4 to 9 seconds. A site of
  500 MB took 7 seconds, and 480 MB of memory.

Not tried: a real browser, a disk that ignores capitals, and files that the user may not write.

### Bugs
1. **An empty value can make a path into a host, if the scheme isn't http or https.**

   | Template | Data | The page, with exit code 0 |
   |-|-|-|
   | `<a href="ftp://{{ host }}/{{ file }}">` | `{"host": "", "file": "evil.test"}` | `<a href="ftp:///evil.test">` |
   | `<a href="file:/{{ dir }}/{{ file }}">` | `{"dir": "", "file": "evil.test"}` | `<a href="file://evil.test">` |

   The first is the same with `ws` and `wss`, and the second with `ftp` or an app's own scheme. Each
   should be refused with exit code 1, as it is with `https`. By the URL standard, both links have the
   host `evil.test`, and NOTES.md and README.md say that no value can make a path into a host.

2. **A value after a template's `%` in a link is read as part of a percent escape.** With
   `{"q": "cafe"}`:

       <a href="/find?like=%{{ q }}%">

   This gives `/find?like=%cafe%`, with exit code 0. Python's query parser reads that as a bad byte
   and then `fe%`. With `20 eggs` it loses the `20`, though `soup` reads back whole. Likewise
   `/files/..%{{ q }}` with `2f` gives `/files/..%2f`, an escaped slash. By rule 2 of NOTES.md, the
   reader should get exactly the value, or else the page should be refused, as it is after an
   unfinished `&…` or `\u00`.

3. **`explain --find` can't find the private-use character U+10FE80.** With a template of just that
   character, and the same as the text to find, it should explain the piece. It exits with 2, and says
   `the page doesn't contain "\x{f4}\x{8f}\x{ba}\x{80}"`. U+E000 and U+10FF80 are found.

### For the owner to decide
Each of these was seen, and could hurt a user, but could be what you want.
- **A page that isn't HTML still gets HTML's escapes, with no warning.** A plan can build `app.js`,
  where `var page = {{ n }};` takes `alert(1)` as code. In a `search.json`, `"{{ x }}"` turns `Ann's`
  into `Ann&#39;s`, and leaves `C:\new` to be read with a line break. README.md doesn't warn of this.
- **A link that begins with a slug can miss its page.** `href="{{ slug }}.html"` gives `c#.html` or
  `why?.html`. README.md's example works because the template's `/` comes first.
- **Data can replace a file that you put in DIR by hand.** With the path `{{ slug }}.html`, the slug
  `about` replaces your own `about.html`, and `build` says only `wrote`.
- **A number doesn't find an object's field.** With `{"authors": {"7": …}}` and an id of 7,
  `{{ authors[id].name or "Anon" }}` gives `Anon`. `authors["" ~ id]` works.
- **An override can be dropped with no warning.** If a layout has `note` inside `main`, and a page
  overrides both, its `note` is never shown unless its `main` has `parent`.
- **Data can loosen a page's protections.** `<iframe sandbox="{{ x }}">` takes `allow-scripts`, and a
  Content-Security-Policy's `content="img-src {{ x }}"` takes `a; script-src *`.
- **Links that a script follows are ordinary attributes.** `hx-get="/users/{{ id }}"` takes
  `../admin?a`, and `data-href` takes `javascript:`.
- **`--find` skips a match that overlaps another.** If `{{ a }}{{ b }}` gives `100` and `0`, then
  `--find 00` explains only the first piece.
- **Some failures don't say what to do.** A repeated key refuses the data file without naming the key
  or its place, and no document has that rule. An input named through a link that leaves DIR brings
  advice to edit package.stet. With a hard limit of 128 open files, a build of 200 pages exits with 3
  every time, though 256 was enough.
