// Which mosaics the player has solved. It's kept in the browser.
import json { Json }
import storage
import ./rules/levels { Level }

pub table Standing | label: Str {
  unsolved         | "not solved yet"
  solved           | "solved"
  starred          | "solved at first look"
}

data Record { solved: List<Level> = [], starred: List<Level> = [] }

Record is Json

live saved = storage.slot("record", Record {})

pub live is_complete = Level.all.all(level => standing(level) != :unsolved)

pub fn standing(level: Level) -> Standing {
  if @saved.value.starred.has(level) { return :starred }
  if @saved.value.solved.has(level) { :solved } else { :unsolved }
}

pub fn first_unsolved() -> Level? { Level.all.first_where(level => standing(level) == :unsolved) }

pub fn add(level: Level, is_first_look: Bool) {
  @saved.change(record => {
    if not record.solved.has(level) { record.solved.push(level) }
    if is_first_look and not record.starred.has(level) { record.starred.push(level) }
  })
}
