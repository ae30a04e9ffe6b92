// What's in a box, and what keeps each file from being destroyed.
import json { Json }
import time { Date }
import ./file { Description }
import ./retention { Retention, Schedule, is_old_enough }

// One file, with every fact that bears on destroying it. The two lists have the ids of the holds
// that cover it: those in force, and those that have been released.
pub data Item {
  code: Text,
  description: Description,
  schedule: Schedule,
  matter_ended_on: Date?,
  held_by: List<Text>,
  released_from: List<Text>,
}

pub Item is Json

// `too_young` holds the last day that the file has to be kept.
pub type Obstacle = held(List<Text>) | too_young(Date) | awaiting_event | permanent
pub Obstacle is Json

pub fn Item.retention(self) -> Retention {
  @schedule.retention(@description.last_date, @matter_ended_on)
}

pub fn Item.may_go(self, today: Date) -> Bool {
  claim result
    == (@held_by.size == 0
      and is_old_enough(@schedule, @description.last_date, @matter_ended_on, today))

  @held_by.is_empty() and @retention().is_over(today)
}

pub fn Item.obstacles(self, today: Date) -> List<Obstacle> {
  claim result.is_empty() == @may_go(today)

  var found = List<Obstacle>()
  if not @held_by.is_empty() { found.push(:held(@held_by)) }
  retention = @retention()
  if not retention.is_over(today) {
    found.push(match retention {
      :through(last_day) => :too_young(last_day)
      :awaiting_event => :awaiting_event
      :permanent => :permanent
    })
  }

  found
}
