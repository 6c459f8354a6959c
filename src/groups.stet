// The student's group assignments.
import ./sheet { InputError, Sheet }

pub data Assignments {
  names: List<Text>,  // each group once, in the file's order
  by_image: Map<Text, Text?>,
}

pub fn read(source: Sheet) -> Assignments {
  // No image's group is left out of the comparisons.
  claim if succeeds {
    every _, group in result.by_image {
      if group is some(name) { result.names.has(name) }
    }
  }

  claim if succeeds {
    every row in source.rows { source.has_heading_for_each_value(row) }
  }

  image_column = source.column("image")
  group_column = source.column("group")
  source.refuse_second_heading(["image", "group"])

  var names = Set<Text>(), by_image = Map<Text, Text?>()
  for row in source.rows {
    invariant every _, each in by_image {
      if each is some(name) { names.has(name) }
    }

    source.refuse_value_with_no_heading(row)
    image = source.required(row, image_column)
    group = row.cells[group_column]
    edit assigned = by_image.get_or_insert(image, none)
    if group.is_empty() { continue }
    if assigned is some(earlier) and earlier != group {
      fail source.error(row, "{image} is in both {earlier} and {group}")
    }

    assigned = group
    names.add(group)
  }

  if names.size < 2 {
    fail InputError { message: "{source.name}: there have to be at least two groups to compare" }
  }

  Assignments { names: names.keys(), by_image }
}

pub fn Assignments.group_of(self, image: Str) -> Text? {
  claim result == if @by_image.has(image) { @by_image[image] } else { none }

  try @by_image.get(image)
}
