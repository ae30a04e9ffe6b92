// Which boxes are in a batch, and where it stands.
part of state

// The boxes that a new batch would take.
pub fn State.gather(self, storeroom: Str, today: Date) -> List<BatchedBox> {
  var gathered = List<BatchedBox>(), file_count = 0
  for row in @boxes.all_with_key(it => it.storeroom, storeroom) {
    if gathered.size == max_boxes_in_batch { break }
    if row.value().batch is not none { continue }
    dossier = @dossier(row.key())
    if dossier.status(today) is not :awaiting_approval | :cleared { continue }
    if dossier.contents.size > max_files_in_batch - file_count { break }

    file_count += dossier.contents.size
    gathered.push(BatchedBox { code: row.key(), dossier })
  }

  gathered
}

// The boxes of an open batch, in the order of their codes.
pub fn State.boxes_in(self, batch: Str) -> List<Text> {
  @boxes.all_with_key(it => it.batch, batch).keys()
}

// An open batch as it is now. Its first witness counts if they signed for exactly these boxes and
// contents, and are still a witness.
pub fn State.batch_dossier(self, batch: Str, today: Date) -> BatchDossier {
  boxes = @boxes_in(batch).map(code => BatchedBox { code, dossier: @dossier(code) })
  var dossier = BatchDossier { today, boxes }
  if @first_witness(batch) is some(first) and first.seals == dossier.seals() {
    dossier.witnesses = [first.signature]
  }

  dossier
}

fn State.first_witness(self, batch: Str) -> FirstWitness? {
  first = try @witnessed.get(batch)
  if first.signature.role is not :witness or @role_of(first.signature.user_id) != :witness {
    return none
  }

  first
}

// A destroyed batch as it was on its last day. Only certificates are read, so it never changes.
pub fn State.final_dossier(self, certificate: BatchCertificate) -> BatchDossier {
  BatchDossier {
    today: time.date(certificate.destroyed_at),
    boxes: certificate.boxes.map(code => BatchedBox { code, dossier: @certified(code) }),
    witnesses: certificate.witnesses,
  }
}

pub fn State.certified(self, box: Str) -> Dossier {
  @certificates.get(box)?.dossier else panic("each box of a destroyed batch has a certificate")
}

// Joining a batch ends a box's own witness signature, even one that doesn't count at the moment.
pub fn State.join_batch(edit self, box: Str, batch: Code) {
  @set_batch(box, batch)
  var signed = @signed.get(box) else return
  if signed.signatures.all(signature => signature.role is not :witness) { return }

  signed.signatures.retain(signature => signature.role is not :witness)
  @signed.put(box, signed)
}

pub fn State.leave_batch(edit self, box: Str) { @set_batch(box, none) }

pub fn State.cancel_batch(edit self, batch: Str) {
  for box in @boxes_in(batch) { @leave_batch(box) }
  @batches.remove(batch)
  @witnessed.remove(batch)
}

// `dossier` has both witnesses.
pub fn State.destroy_batch(edit self, batch: Str, dossier: BatchDossier, destroyed_at: Moment) {
  BatchDossier { boxes, witnesses, .. } = dossier
  for box in boxes {
    Dossier { contents, signatures } = box.dossier
    @destroy(box.code, Dossier { contents, signatures: signatures + witnesses }, destroyed_at)
  }

  codes = boxes.map(box => box.code)
  @batch_certificates.insert(batch, BatchCertificate { destroyed_at, witnesses, boxes: codes })
  @witnessed.remove(batch)
}

fn State.set_batch(edit self, box: Str, batch: Code?) {
  if not @boxes.update(box, row => { row.batch = batch }) { panic("a batch's box is registered") }
}
