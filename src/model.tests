// Compares the renderer with a slow model of the spec, on generated sites.
//
// The model shares no code with the renderer, and works the other way around. It builds each block
// from the last layout down, and renders a fragment where it's written, before the component.
import random { Rng }
import ./sites { page_of }

// A site has three families of three templates. Each template extends the one before it in its
// family, and can use the last template of an earlier family as a component.
const family_count = 3
const family_size = 3
const block_count = 3

type Item =
  | word(source: Text)
  | show(source: Text, variable: Text)
  | repeat(variable: Text, body: List<Item>)
  | block(Int)
  | parent
  | call(family: Int, argument: Text, fragment: List<Item>)
  | slot(fallback: List<Item>)

// A template as the model sees it, and its text, which has a line for each tag and each word.
type Draft {
  family: Int,
  depth: Int,
  lines: List<Text> = [],
  body: List<Item> = [],
  blocks: Map<Int, List<Item>> = Map(),
  fuel: Size = 3,  // for `parent`, `component` and `slot`, each of which multiplies the page's size
}

fn name_of(family: Int, depth: Int) -> Text { "t{family}{depth}" }

// Adds a line, and returns its source.
fn Draft.write(edit self, line: Str) -> Text {
  @lines.push(line)
  "{name_of(@family, @depth)}:{@lines.size}"
}

fn Draft.spend(edit self) -> Bool {
  if @fuel == 0 { return false }
  @fuel -= 1
  true
}

fn Draft.tag(edit self, inside: Str) { @lines.push("\{% {inside} %}") }

// A block only holds blocks with higher numbers, so that none leads back to itself.
fn Draft.items(edit self, edit rng: Rng, block: Int, room: Int) -> List<Item> {
  var items = List<Item>()
  for _ in 0..1 + rng.below(3) { items.push(@item(edit rng, block, room)) }
  items
}

fn Draft.item(edit self, edit rng: Rng, block: Int, room: Int) -> Item {
  variable: Text = if rng.below(2) == 0 { "x" } else { "y" }
  choice = rng.below(7)
  if choice is 2 | 3 | 4 and not @spend() { return :word(@write("word")) }
  match choice {
    0 if room > 0 => {
      @tag("for {variable} in ones")
      body = @items(edit rng, block, room - 1)
      @tag("endfor")
      :repeat(variable, body)
    }
    1 if block + 1 < block_count and not @blocks.has(block + 1) => @block(edit rng, block + 1)
    2 if block >= 0 and @depth > 0 => {
      @lines.push(`{% parent -%}`)
      :parent
    }
    3 if room > 0 and @family > 0 => {
      family = rng.below(@family)
      @tag("component '{name_of(family, family_size - 1)}' x={variable} ~ '+' y='own' ones=ones")
      fragment = @items(edit rng, block, room - 1)
      @tag("endcomponent")
      :call(family, variable, fragment)
    }
    4 if room > 0 => @slot(edit rng, block, room - 1)
    5 => :word(@write("word"))
    else => :show(@write("\{\{ {variable} -}}"), variable)
  }
}

fn Draft.block(edit self, edit rng: Rng, block: Int) -> Item {
  @tag("block b{block}")
  body = @items(edit rng, block, 2)
  @tag("endblock")
  @blocks[block] = body
  :block(block)
}

fn Draft.slot(edit self, edit rng: Rng, block: Int, room: Int) -> Item {
  @tag("slot")
  fallback = @items(edit rng, block, room)
  @tag("endslot")
  :slot(fallback)
}

// The first template of a family has a slot and every block, so any use of those is allowed.
fn draft(edit rng: Rng, family: Int, depth: Int) -> Draft {
  var made = Draft { family, depth }, body = List<Item>()
  if depth > 0 { made.tag("extends '{name_of(family, depth - 1)}'") }
  if depth == 0 { body.push(made.slot(edit rng, -1, 1)) }
  for block in 0..block_count {
    is_wanted = depth == 0 or rng.below(2) == 0
    if is_wanted and not made.blocks.has(block) { body.push(made.block(edit rng, block)) }
  }

  Draft { ..made, body }
}

// What is printed, and from which line.
type Output = List<(Text, Text)>

type Setting {
  family: Int,
  variables: Map<Text, Text>,
  fragment: Output? = none,
  parent: Output = [],
}

fn model(site: [List<Draft>], items: [Item], setting: Setting) -> Output {
  var output = Output()
  for item in items {
    output.append(match item {
      :word(source) => [("word\n", source)]
      :show(source, variable) => [(setting.variables[variable], source)]
      :repeat(variable, body) => {
        var inner = setting
        inner.variables[variable] = "1"
        model(site, body, inner)
      }
      :block(block) => {
        var latest = Output()
        for template in site[setting.family] {
          body = template.blocks.get(block) else continue
          latest = model(site, body, Setting { ..setting, parent: latest })
        }

        latest
      }
      :parent => setting.parent
      :call(family, argument, fragment) => {
        variables =
          Map<Text, Text>.of_pairs([("x", "{setting.variables[argument]}+"), ("y", "own")])
        inner = Setting { family, variables, fragment: model(site, fragment, setting) }
        model(site, site[family][0].body, inner)
      }
      :slot(fallback) => setting.fragment else model(site, fallback, setting)
    })
  }

  output
}

test "a generated site gives the model's text, from the model's lines" (seed: u64) {
  var rng = random.new(seed), site = List<List<Draft>>(), files = List<(Text, Text)>()
  for family in 0..family_count {
    site.push(List.filled_by(family_size, depth => draft(edit rng, family, depth)))
    for template in site[family] {
      files.insert(0, (name_of(family, template.depth), template.lines.join("\n") + "\n"))
    }
  }

  page = page_of(files.map(file => (file.0[..], file.1[..])), `{"x": "X", "y": "Y", "ones": [1]}`)
  pieces = page.pieces.map(piece => {
    (page.bytes[piece.start..piece.end].utf8_lossy(), piece.origin.source.text())
  })

  family = family_count - 1
  variables = Map<Text, Text>.of_pairs([("x", "X"), ("y", "Y")])
  expect pieces == model(site, site[family][0].body, Setting { family, variables })
}
