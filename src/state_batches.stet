// Which boxes are in a batch, and where it stands.
part of state

// The boxes that a new batch would take.
pub fn State.gather(self, storeroom: Str, today: Date) -> List<BatchedBox> {
  claim result.size <= max_boxes_in_batch
  claim result.sum(box => box.dossier.contents.size) <= max_files_in_batch
  claim every box in result { @is_free_in(box.code, storeroom) }

  var gathered = List<BatchedBox>(), file_count = 0
  for row in @boxes.all_with_key(it => it.storeroom, storeroom) {
    invariant gathered.sum(box => box.dossier.contents.size) == file_count <= max_files_in_batch
    invariant every box in gathered { @is_free_in(box.code, storeroom) }

    if gathered.size == max_boxes_in_batch { break }
    if row.value().batch is not none { continue }
    dossier = @dossier(row.key())
    if dossier.status(today) is not :awaiting_approval | :cleared { continue }
    if dossier.contents.size > max_files_in_batch - file_count { break }

    file_count += dossier.contents.size
    gathered.push(BatchedBox { code: row.key(), dossier })
  }

  gathered
}

// The boxes of an open batch, in the order of their codes.
pub fn State.boxes_in(self, batch: Str) -> List<Text> {
  claim every code: Text { result.has(code) == @is_in(code, batch) }

  @boxes.all_with_key(it => it.batch, batch).keys()
}

// An open batch as it is now. Its first witness counts if they signed for exactly these boxes and
// contents, and are still a witness.
pub fn State.batch_dossier(self, batch: Str, today: Date) -> BatchDossier {
  claim result.today == today and result.boxes.map(box => box.code) == @boxes_in(batch)
  claim every code: Text { has_box(result.boxes, code) == @is_in(code, batch) }
  claim @has_dossiers(result.boxes)
  claim if @first_witness(batch) is some(first) and first.seals == result.seals() {
    result.witnesses == [first.signature]
  } else {
    result.witnesses.size == 0
  }

  boxes = @boxes_in(batch).map(code => BatchedBox { code, dossier: @dossier(code) })
  var dossier = BatchDossier { today, boxes }
  if @first_witness(batch) is some(first) and first.seals == dossier.seals() {
    dossier.witnesses = [first.signature]
  }

  dossier
}

fn State.first_witness(self, batch: Str) -> FirstWitness? {
  first = try @witnessed.get(batch)
  if first.signature.role is not :witness or @role_of(first.signature.user_id) != :witness {
    return none
  }

  first
}

// A destroyed batch as it was on its last day. Only certificates are read, so it never changes.
pub fn State.final_dossier(self, certificate: BatchCertificate) -> BatchDossier {
  BatchDossier {
    today: time.date(certificate.destroyed_at),
    boxes: certificate.boxes.map(code => BatchedBox { code, dossier: @certified(code) }),
    witnesses: certificate.witnesses,
  }
}

pub fn State.certified(self, box: Str) -> Dossier {
  @certificates.get(box)?.dossier else panic("each box of a destroyed batch has a certificate")
}

pub fn State.fill_batch(edit self, batch: Code, boxes: [BatchedBox]) {
  claim identical(self, State { ..old self, boxes: @boxes, signed: @signed })
  claim only_lacks_signatures(self, old self)
  claim every code: Text {
    identical(@boxes.row(code), (old @boxes).row(code))
      or (has_box(boxes, code) and is_rebatched(self, old self, code, batch))
  }

  for box in boxes { @join_batch(box.code, batch) }
}

// Joining a batch ends a box's own witness signature.
fn State.join_batch(edit self, box: Str, batch: Code) {
  @set_batch(box, batch)
  _ = @end_box_signatures(box, signature => signature.role is :witness)
}

pub fn State.leave_batch(edit self, box: Str) { @set_batch(box, none) }

pub fn State.cancel_batch(edit self, batch: Str) {
  @empty_batch(batch)
  @batches.remove(batch)
  @witnessed.remove(batch)
}

fn State.empty_batch(edit self, batch: Str) {
  claim identical(self, State { ..old self, boxes: @boxes })
  claim every code: Text {
    if (old self).is_in(code, batch) {
      is_rebatched(self, old self, code, none)
    } else {
      identical(@boxes.row(code), (old @boxes).row(code))
    }
  }

  boxes = @boxes_in(batch)
  for done, box in boxes {
    invariant every code: Text {
      if boxes[..done].has(code) {
        is_rebatched(self, old self, code, none)
      } else {
        identical(@boxes.row(code), (old @boxes).row(code))
      }
    }

    @leave_batch(box)
  }
}

fn State.set_batch(edit self, box: Str, batch: Code?) {
  if @is_destroyed(box) or not @boxes.update(box, row => { row.batch = batch }) {
    panic("a batch's box is in its storeroom")
  }
}

// Gives the approval to each box that needs one in its role.
pub fn State.approve_batch(edit self, dossier: BatchDossier, signature: Signature) {
  proved require @has_dossiers(dossier.boxes)
  proved require every box in dossier.boxes { box.dossier.may_all_go(dossier.today) }
  claim identical(self, State { ..old self, signed: @signed, witnessed: @witnessed })
  claim only_gains_approval(self, old self, signature, dossier.today)

  for box in dossier.boxes {
    if not box.dossier.missing_approvals().has(signature.role) { continue }
    var approved = box.dossier
    approved.add_approval(signature)
    @save_approval(box.code, approved)
  }
}

// Returns false if they have signed neither for the batch nor for any of its boxes.
pub fn State.withdraw_from_batch(edit self, batch: Str, user_id: Str) -> Bool {
  claim identical(self, State { ..old self, signed: @signed, witnessed: @witnessed })
  claim only_lacks_signatures(self, old self) and gains_no_witness(self, old self)

  var had_signed = @witnessed.get(batch)?.signature.user_id == user_id
  if had_signed { @witnessed.remove(batch) }
  for box in @boxes_in(batch) {
    if @withdraw(box, user_id) { had_signed = true }
  }

  had_signed
}

// `dossier` has both witnesses.
pub fn State.destroy_batch(edit self, batch: Str, dossier: BatchDossier, destroyed_at: Moment) {
  BatchDossier { boxes, witnesses, .. } = dossier
  @destroy_boxes(boxes, witnesses, destroyed_at)
  codes = boxes.map(box => box.code)
  @batch_certificates.insert(batch, BatchCertificate { destroyed_at, witnesses, boxes: codes })
  @witnessed.remove(batch)
}

fn State.destroy_boxes(edit self, boxes: [BatchedBox], witnesses: List<Signature>, at: Moment) {
  claim only_destroys(self, old self, boxes, witnesses, at)

  for done, box in boxes {
    invariant only_destroys(self, old self, boxes[..done], witnesses, at)

    Dossier { contents, signatures } = box.dossier
    @destroy(box.code, Dossier { contents, signatures: signatures + witnesses }, at)
  }
}
