// The conditions that `State.rules` puts on batches. Each of a batch's boxes also has to meet those
// in state_conditions.stet, as it would alone.
part of state

// A box can leave its batch or be destroyed with it, but can't go straight into another.
fn boxes_keep_to_one_batch(before: State, after: State) -> Bool {
  after.boxes.all_changes(before.boxes, (_, was, now) => match (was?.batch, now?.batch) {
    (none, none) => true
    (none, some(batch)) =>
      not before.batches.has(batch) and after.batches.get(batch)?.storeroom == now?.storeroom
    (some(batch), none) => if now is some(box) {
      box.storeroom == was?.storeroom
    } else {
      after.batch_certificates.has(batch)
    }
    (some(_), some(_)) => false
  })
}

fn batches_take_no_files(before: State, after: State) -> Bool {
  after.files.all_new_values(
    before.files,
    file => file.box,
    box => after.boxes.get(box)?.batch is none,
  )
}

// So nothing passes to a later batch that has the same code.
fn cancelled_batches_leave_nothing(before: State, after: State) -> Bool {
  after.batches.all_changes(before.batches, (batch, was, now) => {
    was is none
      or (now is none
        and after.boxes_in(batch).is_empty()
        and not after.witnessed.has(batch)
        and not after.batch_certificates.has(batch))
  })
}

fn first_witnesses_are_sound(before: State, after: State, tx: Tx) -> Bool {
  after.witnessed.all_changes(before.witnessed, (batch, _, row) => {
    FirstWitness { signature, seals } = row else return true
    dossier = before.batch_dossier(batch, time.date(tx.now))
    is_open(batch, before)
      and signature.role is :witness
      and is_callers(signature, before, tx)
      and dossier.status() is :cleared
      and dossier.witnesses.is_empty()
      and seals == dossier.seals()
  })
}

fn approvals_end_batch_witnesses(before: State, after: State) -> Bool {
  after.signed.all_changes(before.signed, (box, _, row) => {
    dossier = row else return true
    batch = before.boxes.get(box)?.batch else return true
    earlier = before.signatures_for(box, dossier.contents)
    dossier.signatures.all(signature => {
      earlier.has(signature) or (signature.role is not :witness and not after.witnessed.has(batch))
    })
  })
}

// `boxes_keep_to_one_batch` stops any of its boxes from going without this certificate.
fn batches_are_destroyed_whole(before: State, after: State, tx: Tx) -> Bool {
  after.batch_certificates.all_changes(before.batch_certificates, (batch, was, now) => {
    (none, some(certificate)) = (was, now) else return false
    BatchCertificate { destroyed_at, witnesses, boxes } = certificate
    first = before.first_witness(batch) else return false
    [one, other] = witnesses else return false
    is_open(batch, before)
      and one == first.signature
      and other.role is :witness
      and other.user_id != one.user_id
      and is_callers(other, before, tx)
      and destroyed_at == tx.now
      and boxes == before.boxes_in(batch)
      and boxes == first.seals.map(seal => seal.box)
      and boxes.all(box => {
        own = after.certificates.get(box) else return false
        not before.is_destroyed(box)
          and own.dossier.signatures.has(one)
          and own.dossier.signatures.has(other)
      })
  })
}

fn is_open(batch: Str, state: State) -> Bool {
  state.batches.has(batch) and not state.batch_certificates.has(batch)
}
