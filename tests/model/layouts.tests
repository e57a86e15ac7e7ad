// Makes up descriptions of records, and lists their paths for the model.
import dirty_fields { FieldPath, Part }
import random

// Every path of a record whose children all have one of a few keys.
pub data Layout {
  defaults: Map<FieldPath, Text> = Map(),
  children: List<FieldPath> = [],  // Each comes before those that are inside it.
  lists: List<FieldPath> = [],
  groups: List<FieldPath> = [[]],
}

pub fn Layout.new(parts: [Part<Text>], keys: [Text]) -> Layout {
  var layout = Layout {}
  layout.add([], parts, keys)
  layout
}

fn Layout.add(edit self, parent: FieldPath, parts: [Part<Text>], keys: [Text]) {
  for part in parts {
    match part {
      :field(name, default) => @defaults[parent + [name]] = default
      :group(name, inner) => {
        @groups.push(parent + [name])
        @add(parent + [name], inner, keys)
      }
      :children(name, inner) => {
        @lists.push(parent + [name])
        for key in keys {
          @children.push(parent + [name, key])
          @add(parent + [name, key], inner, keys)
        }
      }
    }
  }
}

pub fn Layout.fields(self) -> List<FieldPath> { @defaults.keys() }

pub fn Layout.parts(self) -> List<FieldPath> { @fields() + @children + @groups + @lists }

// These sort next to each other, and serve as both names and keys, so that paths are easy to mix
// up.
const names: List<Text> = ["", "a", "a\0", "a/"]

pub fn random_names(edit rng: random.Rng, count: Int) -> List<Text> {
  var shuffled = copy names
  rng.shuffle(edit shuffled)
  shuffled[..count]
}

// Returns exactly `count` parts, counting those inside others. A group or a child may be empty.
pub fn random_parts(edit rng: random.Rng, count: Int) -> List<Part<Text>> {
  var parts = List<Part<Text>>(), left = count
  for index, name in random_names(edit rng, names.size) {
    if left == 0 { break }
    inside = if index == names.size - 1 { left - 1 } else { rng.below(2) * rng.below(left) }
    left -= 1 + inside
    parts.push(
      if inside == 0 and rng.below(4) > 0 {
        :field(name, if rng.below(2) == 0 { "" } else { "?" })
      } else if rng.below(3) == 0 {
        :group(name, random_parts(edit rng, inside))
      } else {
        :children(name, random_parts(edit rng, inside))
      }
    )
  }

  parts
}
