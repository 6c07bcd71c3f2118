// Compares the renderer with a slow model of the spec, on generated sites.
//
// The model shares no code with the renderer, and works the other way around. It builds each block
// from the last layout down, and renders a fragment where it's written, before the component.
import random { Rng }
import ./rendering { page_of }

// A site has three families of three templates. Each template extends the one before it in its
// family, and can use the last template of an earlier family as a component.
const family_count = 3
const family_size = 3
const block_count = 3

const variable_names = ["x", "y"]
const slot_names = ["default", "side"]
const list_names = ["zero", "one", "two"]  // Each has as many items as it says.

type Item =
  | word(source: Text)
  | show(source: Text, variable: Text)
  | choose(List<(Condition, List<Item>)>, otherwise: List<Item>)
  | repeat(source: Text, variable: Text, count: Int, body: List<Item>, if_empty: List<Item>)
  | block(source: Text, number: Int)
  | parent(source: Text)
  | call(source: Text, family: Int, argument: Text, fragments: Map<Text, List<Item>>)
  | slot(source: Text, name: Text, fallback: List<Item>)

table Condition | text: Str {
  x_is_second   | "x == 'b'"
  y_is_own      | "y == 'own'"
  is_later_item | "loop and not loop.first"
  has_side      | "filled.side"
}

// A template as the model sees it, and its text, which has a line for each tag and each word.
type Draft {
  family: Int,
  depth: Int,
  lines: List<Text> = [],
  body: List<Item> = [],
  blocks: Map<Int, List<Item>> = Map(),
  fuel: Size = 4,  // for `for`, `parent`, `component` and `slot`, which multiply the page's size
}

fn name_of(family: Int, depth: Int) -> Text { "t{family}{depth}" }

// Adds a line, and returns its source.
fn Draft.write(edit self, line: Str) -> Text {
  @lines.push(line)
  "{name_of(@family, @depth)}:{@lines.size}"
}

fn Draft.spend(edit self) -> Bool {
  if @fuel == 0 { return false }
  @fuel -= 1
  true
}

// Adds a tag that takes two lines, and returns the source of the first.
fn Draft.tag(edit self, inside: Str) -> Text {
  source = @write("\{% {inside}")
  @lines.push("%}")
  source
}

fn Draft.end(edit self, tag: Str) { @lines.push("\{% end{tag} %}") }

fn one_of(edit rng: Rng, names: [Str]) -> Text { names[rng.below(names.size)] }

// A block only holds blocks with higher numbers, so that none leads back to itself.
fn Draft.items(edit self, edit rng: Rng, block: Int, room: Int) -> List<Item> {
  var items = List<Item>()
  for _ in 0..1 + rng.below(3) { items.push(@item(edit rng, block, room)) }
  items
}

fn Draft.item(edit self, edit rng: Rng, block: Int, room: Int) -> Item {
  variable = one_of(edit rng, variable_names)
  choice = rng.below(10)
  if choice is 0 | 2 | 3 | 4 and not @spend() { return :word(@write("word")) }
  match choice {
    0 if room > 0 => @repeat(edit rng, variable, block, room - 1)
    1 if block + 1 < block_count and not @blocks.has(block + 1) => @block(edit rng, block + 1)
    2 if block >= 0 and @depth > 0 => :parent(@write(`{% parent -%}`))
    3 if room > 0 and @family > 0 => @call(edit rng, variable, block, room - 1)
    4 if room > 0 => @slot(edit rng, one_of(edit rng, slot_names), block, room - 1)
    5 if room > 0 => @choice(edit rng, block, room - 1)
    6 => {
      @lines.extend(["\{# a comment", "of two lines #}"])
      :word(@write("word"))
    }
    7 => :show(@write(`{{ loop.index or "none" -}}`), "index")
    else => :show(@write("\{\{ {variable} -}}"), variable)
  }
}

fn Draft.choice(edit self, edit rng: Rng, block: Int, room: Int) -> Item {
  var branches = List<(Condition, List<Item>)>()
  for word in ["if", "elif"].first_items(1 + rng.below(2)) {
    condition = Condition.all[rng.below(Condition.all.size)]
    _ = @tag("{word} {condition.text}")
    branches.push((condition, @items(edit rng, block, room)))
  }

  :choose(branches, @else_items(edit rng, "if", block, room))
}

fn Draft.repeat(edit self, edit rng: Rng, variable: Str, block: Int, room: Int) -> Item {
  count = min(rng.below(4), 2)
  source = @tag("for {variable} in {list_names[count]}")
  body = @items(edit rng, block, room)
  :repeat(source, variable, count, body, @else_items(edit rng, "for", block, room))
}

fn Draft.else_items(edit self, edit rng: Rng, tag: Str, block: Int, room: Int) -> List<Item> {
  var items = List<Item>()
  if rng.below(2) == 0 {
    _ = @tag("else")
    items = @items(edit rng, block, room)
  }

  @end(tag)
  items
}

fn Draft.call(edit self, edit rng: Rng, variable: Str, block: Int, room: Int) -> Item {
  family = rng.below(@family)
  arguments = "x={variable} ~ '+' y='own' zero=zero one=one two=two"
  source = @tag("component '{name_of(family, family_size - 1)}' {arguments}")
  var fragments = Map<Text, List<Item>>()

  // What comes before and after a `fill` is all one fragment.
  for slot in ["default", "side", "default"] {
    if rng.below(2) == 0 { continue }
    if slot == "side" { _ = @tag("fill side") }
    items = @items(edit rng, block, room)
    fragments.get_or_insert(slot, []).append(items)
    if slot == "side" { @end("fill") }
  }

  @end("component")
  :call(source, family, variable, fragments)
}

fn Draft.block(edit self, edit rng: Rng, block: Int) -> Item {
  source = @tag("block b{block}")
  body = @items(edit rng, block, 2)
  @end("block")
  @blocks[block] = body
  :block(source, block)
}

fn Draft.slot(edit self, edit rng: Rng, name: Str, block: Int, room: Int) -> Item {
  source = @tag(if name == "default" { "slot" } else { "slot side" })
  fallback = @items(edit rng, block, room)
  @end("slot")
  :slot(source, name, fallback)
}

// The first template of a family has every slot and block, so any use of those is allowed.
fn draft(edit rng: Rng, family: Int, depth: Int) -> Draft {
  var made = Draft { family, depth }, body = List<Item>()
  if depth > 0 {
    _ = made.tag("extends '{name_of(family, depth - 1)}'")
  } else {
    for name in slot_names { body.push(made.slot(edit rng, name, -1, 1)) }
  }

  for block in 0..block_count {
    is_wanted = depth == 0 or rng.below(2) == 0
    if is_wanted and not made.blocks.has(block) { body.push(made.block(edit rng, block)) }
  }

  Draft { ..made, body }
}

// What is printed, from which line, and by way of which tags.
data Printed { text: Text, source: Text, steps: List<Text> = [] }
type Output = List<Printed>

// The renderer hands a trail down. This adds each step on the way back up.
fn via(take output: Output, tag: Str, source: Str) -> Output {
  for edit printed in output { printed.steps.push("via {tag} at {source}") }
  output
}

type Setting {
  family: Int,
  variables: Map<Text, Text>,
  fragments: Map<Text, Output> = Map(),
  parent: Output = [],
}

fn Setting.new(family: Int, x: Str, y: Str) -> Setting {
  Setting { family, variables: Map<Text, Text>.of_pairs([("x", x), ("y", y), ("index", "none")]) }
}

fn Setting.meets(self, condition: Condition) -> Bool {
  match condition {
    :x_is_second => @variables["x"] == "b"
    :y_is_own => @variables["y"] == "own"
    :is_later_item => @variables["index"] == "2"
    :has_side => @fragments.has("side")
  }
}

type Site = List<List<Draft>>

fn model_family(site: Site, setting: Setting) -> Output {
  family = setting.family
  var output = model(site, site[family][0].body, setting)
  for depth in 1..family_size {
    output = via(output, "extends \"{name_of(family, depth - 1)}\"", "{name_of(family, depth)}:1")
  }

  output
}

fn model(site: Site, items: [Item], setting: Setting) -> Output {
  items.flat_map(item => model_item(site, item, setting))
}

fn model_item(site: Site, item: Item, setting: Setting) -> Output {
  match item {
    :word(source) => [Printed { text: "word\n", source }]
    :show(source, name) => [Printed { text: setting.variables[name].replace("<", "&lt;"), source }]
    :choose(branches, otherwise) => {
      first = branches.find_where(((condition, _)) => setting.meets(condition))
      model(site, if first is some(at) { branches[at].1 } else { otherwise }, setting)
    }
    :repeat(_, _, 0, _, if_empty) => model(site, if_empty, setting)
    :repeat(source, variable, count, body, _) => {
      var output = Output(), inner = setting
      for index in 1..=count {
        inner.variables[variable] = if index == 1 { "a" } else { "b" }
        inner.variables["index"] = "{index}"
        output.append(via(model(site, body, inner), "item {index} of {list_names[count]}", source))
      }

      output
    }
    :block(source, block) => {
      var latest = Output()
      for template in site[setting.family] {
        body = template.blocks.get(block) else continue
        latest = model(site, body, Setting { ..setting, parent: latest })
      }

      via(latest, "block b{block}", source)
    }
    :parent(source) => via(setting.parent, "parent", source)
    :call(source, family, argument, fragments) => {
      var inner = Setting.new(family, "{setting.variables[argument]}+", "own")
      for slot, body in fragments { inner.fragments[slot] = model(site, body, setting) }
      via(model_family(site, inner), "component \"{name_of(family, family_size - 1)}\"", source)
    }
    :slot(source, name, fallback) => {
      fragment = setting.fragments.get(name) else return model(site, fallback, setting)
      via(fragment, "slot {name}", source)
    }
  }
}

const site_data = `{"x": "X<", "y": "Y", "zero": [], "one": ["a"], "two": ["a", "b"]}`

test "a generated site gives the model's text, from its lines and by way of its tags" (seed: u64) {
  var rng = random.new(seed), site = Site(), files = List<(Text, Text)>()
  for family in 0..family_count {
    site.push(List.filled_by(family_size, depth => draft(edit rng, family, depth)))
    for template in site[family] {
      files.insert(0, (name_of(family, template.depth), template.lines.join("\n") + "\n"))
    }
  }

  page = page_of(files.map(file => (file.0[..], file.1[..])), site_data)
  pieces = page.pieces.map(piece => Printed {
    text: page.bytes[piece.start..piece.end].utf8_lossy(),
    source: piece.origin.source.text(),
    steps: piece.origin.steps(),
  })

  expect pieces == model_family(site, Setting.new(family_count - 1, "X<", "Y"))
}
