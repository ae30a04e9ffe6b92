// What correcting a matter's title does to the holds on its files.
import ./file { File }
import ./hold { Hold }
import ./keywords { Keywords }
import ./matter { Matter }
import ./vocabulary { Vocabulary }

pub data Retitling { was: Matter, now: Matter }

// The hold covers the file under the old title, and not under the new one.
pub spec fn Retitling.frees(self, file: File, hold: Hold) -> Bool {
  opaque
  @was.keywords_with(file) returns _
    and @now.keywords_with(file) returns _
    and hold.has_in_scope(file.description, @was.keywords_with(file))
    and not hold.has_in_scope(file.description, @now.keywords_with(file))
}

pub fn Retitling.frees_any(self, files: [File], holds: [Hold]) -> Bool {
  claim result == any file in files {
    any hold in holds { @frees(file, hold) }
  }

  // As for a box, the subjects that nothing here mentions are set aside once.
  mentioned = @mentioned_in(files)
  vocabulary = Vocabulary(mentioned)
  var narrowed = List<Hold>()
  for done, hold in holds {
    invariant every file in files {
      (any less in narrowed { @frees(file, less) })
        == any earlier in holds[..done] { @frees(file, earlier) }
    }

    if @narrowed(hold, vocabulary) is some(less) { narrowed.push(less) }
  }

  not narrowed.is_empty() and files.any(file => @frees_from_any(file, narrowed))
}

spec fn Retitling.is_among(self, file: File, keywords: Keywords) -> Bool {
  keywords.runs.has_all(file.keywords.runs)
    and keywords.runs.has_all(@was.keywords.runs)
    and keywords.runs.has_all(@now.keywords.runs)
}

fn Retitling.narrowed(self, hold: Hold, vocabulary: Vocabulary) -> Hold? {
  claim every file: File {
    if @is_among(file, vocabulary.keywords) {
      @frees(file, hold) == (result is some(less) and @frees(file, less))
    }
  }

  hold.narrowed_to(vocabulary)
}

fn Retitling.mentioned_in(self, files: [File]) -> Keywords {
  claim every file in files { @is_among(file, result) }

  var mentioned = @was.keywords
  mentioned.add_all(@now.keywords)
  for file in files { mentioned.add_all(file.keywords) }
  mentioned
}

fn Retitling.frees_from_any(self, file: File, holds: [Hold]) -> Bool {
  claim result == any hold in holds { @frees(file, hold) }

  (old_keywords, new_keywords) = (@was.keywords_with(file), @now.keywords_with(file))
  (before, after) = (Vocabulary(old_keywords), Vocabulary(new_keywords))
  holds.any(
    hold => hold.covers(file.description, before) and not hold.covers(file.description, after)
  )
}
