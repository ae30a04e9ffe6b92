// Which files to move, so that a box can go.
import json { Json }
import time { Date }
import ./contents { Item, Obstacle }

// Files that are packed by group don't make another mixed box.
pub type Group = held | awaiting_event | permanent | due_in(year: Int)

pub data Move { file: Text, title: Text, obstacles: List<Obstacle>, pack_with: Group }
pub Move is Json

// Returns the moves that would let the rest of a box go, or nothing if it would take more than
// `max_moves` or leave nothing to destroy.
pub fn moves_to_free(contents: [Item], today: Date, max_moves: Int) -> List<Move> {
  spec kept_count = contents.count(item => not item.may_go(today))
  claim result.size
    == if kept_count <= max_moves and kept_count < contents.size { kept_count } else { 0 }

  // No move is wasted, and nothing that's left behind still stops the box.
  claim every move in result {
    any item in contents { item.code == move.file and not item.may_go(today) }
  }

  claim if result.size > 0 {
    every item in contents {
      item.may_go(today) or any move in result { move.file == item.code }
    }
  }

  kept = contents.filter(item => not item.may_go(today))
  if kept.size > max_moves or kept.size == contents.size { return [] }
  kept.map(item => Move {
    file: item.code,
    title: item.description.title,
    obstacles: item.obstacles(today),
    pack_with: group_of(item),
  })
}

fn group_of(item: Item) -> Group {
  if not item.held_by.is_empty() { return :held }
  match item.retention() {
    :through(last_day) => :due_in(last_day.year)
    :awaiting_event => :awaiting_event
    :permanent => :permanent
  }
}
