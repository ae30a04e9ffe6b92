// Which of a box's signatures count, and saving and ending them.
part of state

// A box as it is now, with the signatures that count: those given for exactly these contents, by
// people who still have the role that they signed in.
pub fn State.dossier(self, box: Str) -> Dossier fails nothing {
  claim @are_exactly_inside(result.contents, box) and result.contents == @contents(box)
  claim every item in result.contents { @is_true_to_register(item) }
  claim every signature in result.signatures {
    @people.row(signature.user_id)?.role == signature.role
      and @signed.row(box) is some(signed)
      and signed.contents == result.contents
      and signed.signatures.has(signature)
  }

  claim if @signed.row(box) is some(signed) and signed.contents == result.contents {
    every signature in signed.signatures {
      if @people.row(signature.user_id)?.role == signature.role { result.signatures.has(signature) }
    }
  }

  contents = @contents(box)
  Dossier { contents, signatures: still_in_role(@signatures_for(box, contents), @people) }
}

fn still_in_role(signatures: [Signature], people: store.Table<Text, Person>) -> List<Signature> {
  signatures.filter(signature => people.get(signature.user_id)?.role == signature.role)
}

fn State.signatures_for(self, box: Str, contents: List<Item>) -> List<Signature> {
  if @signed.get(box) is some(signed) and signed.contents == contents {
    signed.signatures
  } else {
    []
  }
}

// An approval ends the witness's signature on the box's batch, as it does on the box.
pub fn State.save_approval(edit self, box: Str, take dossier: Dossier) {
  @signed.put(box, dossier)
  @end_batch_witness(box, _ => true)
}

pub fn State.destroy(edit self, box: Str, take dossier: Dossier, destroyed_at: Moment) {
  RecordsBox { storeroom, batch } = @boxes.get(box) else panic("a box is only destroyed once")
  @certificates.insert(box, Certificate { storeroom, destroyed_at, dossier, batch })
  @boxes.remove(box)
  @signed.remove(box)
}

// Returns false if they haven't signed for the box.
pub fn State.withdraw(edit self, box: Str, user_id: Str) -> Bool {
  @end_box_signatures(box, signature => signature.user_id == user_id)
}

// Returns false if there were none to end. It also reaches those that don't count at the moment, so
// that they can't count again. The row stays even if that leaves no signatures, since a release
// finds a batch's witness by the files that its boxes were signed for.
fn State.end_box_signatures(edit self, box: Str, should_end: pure fn(Signature) -> Bool) -> Bool {
  var signed = @signed.get(box) else return false
  if not signed.signatures.any(signature => should_end(signature)) { return false }

  signed.signatures.retain(signature => not should_end(signature))
  @signed.put(box, signed)
  true
}

// The same for the witness of the box's batch, if it's in one.
fn State.end_batch_witness(edit self, box: Str, should_end: pure fn(Signature) -> Bool) {
  batch = @boxes.get(box)?.batch else return
  if @witnessed.get(batch) is some(first) and should_end(first.signature) {
    @witnessed.remove(batch)
  }
}
