# Notes

## Open questions about the spec
None.

## Rules that must always hold
1. My data can never open a tag, close one, or get out of the attribute that I put it in. That comes
   first even in a JSON string, so a character there is written like `\u003c` where a browser could
   take it for markup, and only there.
2. My data is escaped once, for the place where it lands. So a reader of the page, a JSON reader or
   whoever decodes a part of a link finds exactly what I gave, where I put it, even a line break that
   begins it. There are three exceptions:
   - CR and NUL are written as they are outside JSON.
   - A value that begins a link loses the spaces, tabs, line feeds and CRs at its ends.
   - A first line break can be lost directly after my own bare CR, or if I put `</>` between it and a
     start tag such as `<pre>`.
3. My data can never turn a link into a script, or a path into a host, in any address and whatever
   its scheme. That goes for a `srcset`, a `ping` and a redirect too.
4. My data can't add a picture to a `srcset`, or lengthen a host that I finished. A host isn't
   finished if I put a dot later in it, even as its last character, and a `mailto:` link has no host.
5. The most specific override of a block wins, and `{% parent %}` goes up exactly one level.
6. A fragment that I pass to a component sees my variables, and never the component's.
7. Every part of the page is traced to the template line that produced it.
8. If anything is wrong with the plan or any page, no file or folder is made or changed. Only a write
   that fails partway through a build can leave some pages new, and then each is whole, old or new.
9. My data can never put a page outside DIR, or on top of another page of the plan.
10. A built page is exactly what `render --page` prints.

## Other rules that a user would notice

### Templates
- Every template that is named is read and checked, even in a branch that isn't taken.
- A template's name can't have `.` or `..` as a part, or follow a link out of the folder.
- A byte-order mark at the start of a template is dropped.
- These are errors: a top-level block that no layout above has, two blocks with one name in a
  template, `parent` with no version above, a fragment for a slot that the component doesn't have,
  and a slot that is filled twice.
- `parent` gives the nearest version above, even if the direct layout doesn't define the block.
- Every version of a block sees the variables of the place where the layout shows it.
- A component can extend a layout and use itself. Its blocks are separate from the page's.
- Blocks, `parent` and slots inside a fragment belong to the fragment's author.
- A `component` tag that holds only spaces, tabs and line breaks outside its fills leaves the default
  slot unfilled. Anything else fills it, even a no-break space.
- A comment may end with a brace, as in `{# f() {#}`, since that `#` belongs to its end.
- To keep within the stack, tags and expressions nest 200 deep in a template, data 1,000 deep, and
  rendering 3,000 tags deep. Anything deeper is an error.

### Values
- Missing, null, false, 0, and empty text, lists and objects count as false. Missing equals null.
- Only text, numbers, true and false can be printed, and only a list can be looped over.
- A number is printed as it was written, and compared by its value.
- A string in a template has no escapes of its own. It's a value like any data, in a page or a path.

### HTML
- A page can't end inside a tag, a comment, a script, a style, a title or a textarea. Nothing
  ends a `<plaintext>`, so a page can't have one.
- Outside JSON, a value can't directly follow an unfinished `&…`, which it could turn into a character
  reference.
- A value is refused in what SVG's `<set>` and `<animate>` assign, and inside `<iframe>`, `<noembed>`,
  `<noframes>`, `<plaintext>` and `<xmp>`.
- No value can follow a `</noscript>` that is inside a tag, a comment or another element's text. In
  a `<noscript>`, a value also can't directly follow the start of that end tag, such as `<`.
- Where it isn't certain that a `<title>`, `<textarea>`, `<script>`, `<style>` or the like is read
  as HTML, no value can follow anything in it that looks like a tag, or a `>` in a CDATA section.
  That is so in a `<select>`, except for a script. It's so for the rest of the page after:
  - SVG or MathML that is badly nested or over 512 deep, or that has a `<font>`, an element in an
    `<annotation-xml>`, or HTML other than plain text markup, links and simple controls;
  - a `<frameset>`, a `<col>` that may begin a `<template>`, or SVG, MathML or a `<template>` in a
    `<select>`.
- Where it isn't certain that a `<pre>`, `<textarea>` or `<listing>` is read as HTML, a value still
  gets the extra line feed.
- A `.js`, `.mjs`, `.css` or `.json` page refuses a value once it's reached, even an empty one. The
  name that `render --out` saves it under makes no difference.

### Links
- Only the first value can begin a link, even if it's empty or blank. So in `href="{{ a }}{{ b }}"`, `b`
  is always a part, and keeps its spaces.
- In the address of a `<script>`, `<base>`, `<embed>` or `<object>`, a value has to follow a `?`.
- A template may write any scheme itself, but no value can be in a `javascript:`, `vbscript:` or
  `data:` link.
- A value that is part of a link can't be in a `.` or `..` of its path, even by being empty, as in
  `/{{ name }}.{{ type }}/`. A value that begins a link may hold them.
- A value can't end between two of the slashes at the start of a link or after its scheme, as it would
  in `/{{ a }}/b` or `file://{{ a }}/b` if it's empty, or in `{{ a }}/b` if it's `/`. Nor can it leave
  one slash directly after `http:`, `https:`, `ftp:`, `ws:` or `wss:`, as in `ftp:{{ a }}/b`. In
  `{{ a }}//b`, the template has written a host itself.
- The `%` that a value can't follow in a link may be a character reference, or come from the value that
  begins the link. A tab or a line break after it makes no difference, unless that ends the address.
- In a host, any character outside ASCII counts as a letter. A user's name before `@` isn't part of
  the host, and `https:a.test` has a host though it has no slashes.
- In a `srcset`, `{{ a }},{{ b }}` is one address, since a browser needs whitespace to end one. An
  empty value can't leave a comma at either end of an address, as in `/w_9,{{ name }} 2x`.
- An empty value can't be a refresh's delay. Only a `url=` that comes before the address counts, so a
  value is refused in `0;/go?url={{ to }}`. Outside a `<meta>`, `http-equiv` is an ordinary
  attribute.

### JSON scripts
- A script holds JSON if its first `type` attribute, once decoded, is just `application/ld+json` or
  `application/json`, with no spaces or parameters.
- In a JSON string, a value's character is written like `\u003c` if it begins `</script` or `<!--`,
  or might with what follows the value, or if it goes on with one that the template began. After the
  template's own `<!--`, that goes for `</script`, `<script` and `-->`. In a `<noscript>`, it also
  goes for `</noscript`.
- An empty value can't be in the middle of a template's `</script>`, `<!--` or the like.
- Where it isn't certain that a JSON script is read as HTML, every `<` and `&` in a value is escaped,
  and a value can't directly follow a `<` or an unfinished `&…`.

### Plans and saving
- A plan can't have `verbatim`, even in a path. Its whitespace is spaces, tabs and line breaks.
- A value's own spaces stay in a path, even at either end.
- A refused value names its own line. A refused path or a clash names the line of the `page` tag.
- A `page` tag's argument hides the data's field even if its value is missing.
- `--page` has to match a path exactly, capitals included. It needs every template that the plan
  names, so it fails if one is missing or can't be parsed.
- A message shows ten of a page's `via` lines at most, and then all of the plan's.
- `render --out` can't be the data file or a template that the page uses. With `--page`, and for a
  built page, that goes for the plan and every template that it leads to, reached or not.
- `build` refuses a page that is one of its inputs even if the contents are the same, and a pipe or a
  device where a page goes. The first page with something in its way decides the exit code.
- DIR itself may be a symbolic link. Two builds into one DIR take turns, if its disk has locks.
- `build` prints its lines once every page is saved, so a build that fails prints none.
- FOLDER and the data file can't be named through a symbolic link that is in DIR and leads out of it.
