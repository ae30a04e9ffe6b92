// Releasing a hold, which ends the signatures from before it.
part of state

// No file leaves a hold that's in force, so the hold now covers every file that it ever did. Their
// signatures haven't counted meanwhile, and are removed so that undoing a change can't revive them.
pub fn State.end_hold(edit self, id: Str, take released: Hold) {
  @end_signatures(@boxes_signed_within(released))
  @holds.put(id, released)
}

// It goes by the files that each box was signed for, which may be in other boxes for now.
fn State.boxes_signed_within(self, hold: Hold) -> List<Text> {
  claim every box: Text {
    result.has(box) == (@signed.row(box) is some(signed) and @reaches(hold, signed))
  }

  @signed.all().keys().filter(box => {
    @signed.get(box) is some(signed) and signed.contents.any(item => @is_covered(item.code, hold))
  })
}

fn State.is_covered(self, code: Str, hold: Hold) -> Bool {
  claim result
    == (@files.row(code) is some(file)
      and @keywords_of(file) returns _
      and @is_in_scope(file, hold))

  file = @file(code)
  keywords = @keywords_of(file)
  hold.covers(file.description, Vocabulary(keywords))
}

fn State.end_signatures(edit self, boxes: [Text]) {
  claim identical(self, State { ..old self, signed: @signed, witnessed: @witnessed })
  claim every box in boxes {
    @signed.row(box) is none and @has_no_batch_witness(@boxes.row(box))
  }

  for box in boxes {
    @signed.remove(box)
    @end_batch_witness(box, _ => true)
  }
}
