// Tells from its words what an entry of the service log is.
import unicode

// A lamp change holds the cell that tells of it.
pub type Kind = note | service | lamp_change(Text)

// A stem counts within a word too, as in "lightbulb" or "exchanged".
table Topic | stems: List<Text> {
  lamp      | ["lamp", "bulb", "burner"]
  change    | ["change", "changing", "replac", "new", "swap", "install"]
}

type Remedy =
  | read_as(Text)  // wherever in a word the letters come
  | skip_word      // if it begins with them

// Letters that hold a stem without meaning it. The rows apply in order, so the "lamp" in "arclamp"
// is safe before "clamp" goes.
table Misleading | letters: Str | remedy: Remedy   | topics: List<Topic> {
  arc_lamp       | "arclamp"    | :read_as("lamp") | [:lamp]
  clamp          | "clamp"      | :read_as(" ")    | [:lamp]
  unchanged      | "unchang"    | :skip_word       | [:lamp, :change]
  knew           | "knew"       | :skip_word       | [:lamp, :change]
}

const between_words = ascii_set_where(byte => not byte.is_letter())

fn Misleading.taken_from(self, text: Str) -> Text {
  match @remedy {
    :read_as(meant) => text.replace(@letters, meant)
    :skip_word =>
      text.split_in(between_words).filter(word => not word.starts_with(@letters)).join(" ")
  }
}

fn mentions(take text: Text, topic: Topic) -> Bool {
  for each in Misleading.all {
    if each.topics.has(topic) and text.contains(each.letters) { text = each.taken_from(text) }
  }

  topic.stems.any(stem => text.contains(stem))
}

pub fn tells_of_lamp_change(cell: Str) -> Bool {
  text = unicode.name_key(cell)
  mentions(text, :lamp) and mentions(text, :change)
}

// `cells` has the whole entry. A lamp change counts in any of them, even if the event is a note.
pub fn kind_of(event: Str, cells: [Text]) -> Kind {
  text = unicode.name_key(event)

  // Only the event can be a bare "lamp", since in another column that may just name a part.
  if Topic.lamp.stems.has(text) or tells_of_lamp_change(event) { return :lamp_change(event) }
  if cells.first_where(cell => cell != event and tells_of_lamp_change(cell)) is some(cell) {
    return :lamp_change(cell)
  }

  if text == "note" or text.starts_with("note:") { :note } else { :service }
}
