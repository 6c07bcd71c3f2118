# Reviews

## 2027-01-07, at 544f718

Two bugs were found, both in rare markup. No data opened a tag, left a JSON string or lost a page.

### What was tried
- 60,000 generated JSON strings with hostile data, in plain HTML, `<noscript>`, `<select>`,
  `<template>` and SVG. A separate script tokenizer and Python's JSON reader agreed with all 50,000
  that rendered.
- 20,000 generated templates against the program from before JSON strings (df51f19). The 9,000 that
  rendered then are the same now.
- Links, `srcset`, refreshes, fragments passed through two components, `parent` in a fragment, CR LF,
  odd numbers, broken data files, and the edges of `--at` and `--find`.
- Builds with 255-byte names, symbolic and hard links, pipes, an input as the output, four at once,
  a signal partway, and a failing write.
- 200,000 values in a page or in one attribute, 50,000 pages, 2,000 layouts and endless recursion.
  None took over about 5 seconds, or panicked.

Not tried: a real browser, a disk that ignores capitals, and files that the user may not write.

### Bugs
1. **In a `ping` with several addresses, data can lead one to another site, or out of its folder.**

   | Template | Data | The page, with exit code 0 |
   |-|-|-|
   | `<a ping="/count /{{ lang }}/{{ page }}">` | `{"lang": "", "page": "evil.test"}` | `<a ping="/count //evil.test">` |
   | `<a ping="/count?a=1 /users/{{ id }}/seen">` | `{"id": ".."}` | `<a ping="/count?a=1 /users/../seen">` |
   | `<a ping="/users/{{ id }} /count">` | `{"id": ".."}` | `<a ping="/users/.. /count">` |

   Each should be refused with exit code 1, as such an address is when it's alone in the `ping`.
   NOTES.md says that a value can't make part of a path into a host, or be in a `..`. It also says
   that a `ping` is escaped as one link, but a browser posts to each address, so the first page
   reports every click to a site that the data chose. Once this is mended, take the exception for
   `ping` out of "Only tested" in README.md.

2. **A value is refused in an HTML JSON script inside SVG or MathML.** With `{"x": "Tea"}`:

       <svg><foreignObject><div><script type="application/ld+json">{"name": "{{ x }}"}</script></div></foreignObject></svg>

   This should render with `"name": "Tea"`. The ticket allows a value in any script of that type, and
   README.md and NOTES.md leave out only SVG's own, which this isn't. It exits with 1 and says
   "a value can't go inside <script>, where HTML's escapes don't work". So it does in `<svg><desc>`
   and `<math><mtext>`. With `<section>` in place of the `<div>`, it renders.

### For the owner to decide
Each of these was seen, and could hurt a user, but is a named gap or could be what you want.
- **Data can reach code that a framework runs.** `hx-vals="{{ x }}"` takes `js:a:alert(1)`, and
  `hx-trigger="click[{{ x }}]"` takes `alert(1)`. So do `hx-vars`, `hx-headers`, Vue's `#default` and
  `.prop`, and `ng-click`. The refusal of `hx-on` and `v-` may suggest that htmx and Vue are covered.
  Data's own `{{ … }}` also stays in text, where Vue would run it if it's mounted there.
- **Data can choose a stylesheet or a frame.** `<link rel=stylesheet href="{{ x }}">` and
  `<iframe src="{{ x }}">` take `//evil.test/x`. And `<script type="{{ x }}">` lets data decide
  whether the template's script runs.
- **Data can change a host that has a later dot.** With `.evil`, `https://a.test{{ x }}.zip` becomes
  `https://a.test.evil.zip`. The same goes for the domain in `mailto:ann@a.test{{ x }}`.
- **Minified CSS can swallow part of a page, with exit code 0.** The `{#` below begins a comment that
  runs to the end of `{# note #}`, so the heading is lost. With no later comment, it's an error.

      <style>@media print{#nav{display:none}}</style>
      <h1>Hello</h1>
      {# note #}
      <style>p{margin:0}</style>

- **`build` replaces a template that the plan doesn't lead to,** if DIR is FOLDER and a page has that
  name. README.md says that "the site's templates" are safe, and only NOTES.md says which those are.
- **Some text isn't read back exactly.** Half of a surrogate pair in the data file, such as
  `"\ud800"`, becomes U+FFFD with no warning, even in a JSON string. The limits on CR, NUL and
  `<pre></>` are as README.md says.
- **A refused link names the line of its closing quote, and not the value's.** If a layout has
  `href="{% block url %}{% endblock %}"` and a page fills that with a `javascript:` value, the message
  names the layout's line, and not the line that has the value.
- **An interrupted build leaves hidden `.NAME.….saving~` files in DIR,** 30 to 70 after Ctrl-C in a
  large one. A later build of the same plan removed them, but a build without those pages didn't,
  so they could be published.
