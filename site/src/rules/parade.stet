// The document that a director edits, and that's saved.
import json { Json }
import ./change { Beats }
import ./edition { Edition }
import ./picture { Picture }
import ./rhythm { Rhythm }

pub const max_formations = 16

// Beats a minute. It only sets how fast the show is played.
pub type Tempo = Int where 60 <= it <= 160, "Choose a tempo from 60 to 160."

// `beats` is the time allowed for getting here from the formation before.
pub data Formation is Json { key id: Int, name: Text, picture: Picture, beats: Beats = 16 }

pub data Parade is Json {
  title: Text,
  formations: List<Formation>,
  rhythm: Rhythm = Rhythm {},
  tempo: Tempo = 130,
  // The latest, if cards have been handed out.
  edition: Edition? = none,
}
  where 1 <= formations.size <= max_formations
    and formations.all(one => formations.count(other => other.id == one.id) == 1)

pub fn Parade.blank() -> Parade {
  Parade { title: "", formations: [Formation { id: 1, name: "", picture: Picture.empty() }] }
}

pub fn Parade.index_of(self, id: Int) -> Size? {
  @formations.find_where(formation => formation.id == id)
}

// A formation that hasn't been named goes by its position.
pub fn Parade.name_at(self, index: Size) -> Text {
  name = @formations[index].name.trim()
  if name.is_empty() { "Formation {index + 1}" } else { name }
}

// Which of the latest edition's changes leads into the same formation as the change at this index.
// A formation that has been added since, and stands where a deleted one did, counts as that one.
pub fn Parade.edition_change_at(self, index: Size) -> Size? {
  require index + 1 < @formations.size

  some(edition) = @edition else return none
  id = @formations[index + 1].id
  if edition.has_formation(id) { return edition.formation_ids.find(id) }
  replaced = try edition.formation_ids.get(index)
  if @index_of(replaced) is none { index } else { none }
}

// The new formation starts as a copy of the one before it, so that their counts match.
pub fn Parade.add_after(edit self, index: Size) {
  if @formations.size == max_formations { return }

  // With a deleted formation's id, it would pass for that one wherever it stood.
  var id = 1
  while @index_of(id) is not none or (@edition is some(edition) and edition.has_formation(id)) {
    id += 1
  }

  // allow(slow-guard): There are at most sixteen ids to compare.
  @formations.insert(index + 1, Formation { id, name: "", picture: @formations[index].picture })
}

// The last formation can't be removed.
pub fn Parade.remove(edit self, index: Size) {
  // allow(slow-guard): There are at most sixteen ids to compare.
  if @formations.size > 1 { _ = @formations.remove(index) }
}
