// What correcting a matter's title does to the holds on its files.
import ./file { File }
import ./hold { Hold }
import ./matter { Matter }
import ./vocabulary { Vocabulary }

pub data Retitling { was: Matter, now: Matter }

// The hold covers the file under the old title, and not under the new one.
pub spec fn Retitling.takes_out(self, file: File, hold: Hold) -> Bool {
  hold.has_in_scope(file.description, @was.keywords_with(file))
    and not hold.has_in_scope(file.description, @now.keywords_with(file))
}

pub fn Retitling.takes_any_out(self, files: [File], holds: [Hold]) -> Bool {
  claim result == any file in files {
    any hold in holds { @takes_out(file, hold) }
  }

  // As for a box, the subjects that nothing here mentions are set aside once.
  var mentioned = @was.keywords
  mentioned.add_all(@now.keywords)
  for file in files { mentioned.add_all(file.keywords) }
  vocabulary = Vocabulary(mentioned)
  narrowed = holds.filter_map(hold => hold.narrowed_to(vocabulary))
  not narrowed.is_empty() and files.any(file => @takes_out_of_any(file, narrowed))
}

fn Retitling.takes_out_of_any(self, file: File, holds: [Hold]) -> Bool {
  claim result == any hold in holds { @takes_out(file, hold) }

  (old_keywords, new_keywords) = (@was.keywords_with(file), @now.keywords_with(file))
  (before, after) = (Vocabulary(old_keywords), Vocabulary(new_keywords))
  holds.any(
    hold => hold.covers(file.description, before) and not hold.covers(file.description, after)
  )
}
