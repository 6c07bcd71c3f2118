// Decides which version of a block is used.
import ./template { Template }

// A template, then the layout that it extends, then that one's layout, and so on. A template's
// level is its position here, so a lower level is more specific.
pub data Lineage { templates: List<Frozen<Template>> }

spec fn defines(lineage: Lineage, level: Int, block: Str) -> Bool {
  0 <= level < lineage.templates.size and lineage.templates[level].blocks.has(block)
}

// Returns the level whose version of the block is shown.
pub fn Lineage.winning_level(self, block: Str) -> Size? {
  claim if result is some(winner) { defines(self, winner, block) }
  claim every level: Int {
    if defines(self, level, block) { result is some(winner) and winner <= level }
  }

  @first_version(block, 0)
}

// Returns the level whose version `parent` shows, in the version of the block at `level`.
pub fn Lineage.parent_level(self, block: Str, level: Size) -> Size? {
  require level < @templates.size
  claim if result is some(parent) { parent > level and defines(self, parent, block) }

  // No version is skipped.
  claim every above: Int {
    if above > level and defines(self, above, block) { result is some(parent) and parent <= above }
  }

  @first_version(block, level + 1)
}

fn Lineage.first_version(self, block: Str, lowest: Size) -> Size? {
  for level in lowest..@templates.size {
    if @templates[level].blocks.has(block) { return level }
  }

  none
}
