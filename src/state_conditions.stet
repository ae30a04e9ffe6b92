// The conditions behind `State.rules`, but for those on batches.
part of state

fn roles_are_set_by_administrator(before: State, after: State, tx: Tx) -> Bool {
  after.people.all_changes(before.people, (_, _, _) => tx.role >= administrator_rank)
}

// The one exception is that a box leaves its storeroom as it gets its certificate.
fn register_is_kept_by_officer(before: State, after: State, tx: Tx) -> Bool {
  is_officer = before.role_of(tx.user_id) == :officer
  after.departments.all_changes(before.departments, (_, _, _) => is_officer)
    and after.schedules.all_changes(before.schedules, (_, _, _) => is_officer)
    and after.matters.all_changes(before.matters, (_, _, _) => is_officer)
    and after.files.all_changes(before.files, (_, _, _) => is_officer)
    and after.batches.all_changes(before.batches, (_, _, _) => is_officer)
    and after.boxes.all_changes(
      before.boxes,
      (code, _, box) => is_officer or (box is none and after.is_destroyed(code)),
    )
}

fn files_stay_registered(before: State, after: State) -> Bool {
  after.files.all_changes(before.files, (_, _, file) => file is not none)
}

// `titles_are_corrected_alone` stops a matter from being removed.
fn references_are_registered(before: State, after: State) -> Bool {
  after.files.all_new_values(before.files, file => file.box, box => after.boxes.has(box))
    and after.files.all_new_values(
      before.files,
      file => file.description,
      about => {
        if about.matter is some(code) and not after.matters.has(code) { return false }
        after.departments.has(about.department) and after.schedules.has(about.schedule)
      },
    )
    and after.departments.all_changes(before.departments, (_, _, title) => title is not none)
    and after.schedules.all_changes(before.schedules, (_, _, schedule) => schedule is not none)
    and after.boxes.all_changes(before.boxes, (code, _, box) => {
      box is not none or after.is_destroyed(code) or after.file_count(code) == 0
    })
}

fn endings_have_come(before: State, after: State, tx: Tx) -> Bool {
  after.matters.all_new_values(
    before.matters,
    matter => matter.ended_on,
    ended_on => (ended_on else return true) <= time.date(tx.now),
  )
}

fn holds_are_managed_by_counsel(before: State, after: State, tx: Tx) -> Bool {
  after.holds.all_changes(before.holds, (_, old_hold, new_hold) => {
    if before.role_of(tx.user_id) != :counsel { return false }
    saved = new_hold else return false
    hold = old_hold else return saved.is_active() and is_callers_stamp(saved.placed, before, tx)
    hold.is_active()
      and saved.released is some(stamp)
      and is_callers_stamp(stamp, before, tx)
      and saved == hold.release(stamp)
  })
}

fn held_files_stay_held(before: State, after: State) -> Bool {
  after.files.all_changes(before.files, (_, old_file, new_file) => {
    (some(was), some(now)) = (old_file, new_file) else return true
    was.is_described_as(now) or not before.description_frees_file(was, now)
  })
}

// No file may change along with a title, since the two edits could free it where neither would
// alone.
fn titles_are_corrected_alone(before: State, after: State) -> Bool {
  after.matters.all_changes(before.matters, (code, old_matter, new_matter) => {
    was = old_matter else return true
    now = new_matter else return false
    if now.kind != was.kind { return false }
    if now.is_titled_as(was) { return true }

    now.ended_on == was.ended_on
      and after.matters.all_changes(before.matters, (other, _, _) => other == code)
      and after.schedules.all_changes(before.schedules, (_, _, _) => false)
      and after.files.all_changes(before.files, (_, _, _) => false)
  })
}

fn retitled_files_stay_held(before: State, after: State) -> Bool {
  after.matters.all_changes(before.matters, (code, old_matter, new_matter) => {
    (some(was), some(now)) = (old_matter, new_matter) else return true
    now.is_titled_as(was) or not before.title_frees_file(code, Retitling { was, now })
  })
}

fn signatures_are_sound(before: State, after: State, tx: Tx) -> Bool {
  after.signed.all_changes(before.signed, (box, _, row) => {
    Dossier { contents, signatures } = row else return true
    earlier = before.signatures_for(box, contents)
    if signatures.all(signature => earlier.has(signature)) { return true }

    signatures.all(signature => earlier.has(signature) or is_callers(signature, before, tx))
      and signatures.all(signature => before.role_of(signature.user_id) == signature.role)
      and contents == before.contents(box)
      and contents.all(item => item.may_go(time.date(tx.now)))
  })
}

// The rules above keep a held file held, and unsigned for, until its hold ends. Whatever is saved
// for it by then is from before the hold, and has to go, wherever the file is now. No rule lets a
// signature come back.
spec fn no_signature_outlasts_a_hold(before: State, after: State) -> Bool {
  every id: Text {
    if before.holds.row(id) is some(hold)
        and hold.released is none
        and after.holds.row(id)?.released is not none {
      every box: Text {
        if before.signed.row(box) is some(signed) and before.reaches(hold, signed) {
          after.signed.row(box) is none and after.has_no_batch_witness(before.boxes.row(box))
        }
      }
    }
  }
}

// A witness signs only once all have approved, and no witness's signature outlasts a later
// approval.
fn witnesses_sign_last(before: State, after: State) -> Bool {
  after.signed.all_changes(before.signed, (box, _, row) => {
    dossier = row else return true
    earlier = before.signatures_for(box, dossier.contents)
    dossier.signatures.all(signature => {
      if earlier.has(signature) { return true }
      if signature.role is :witness { return dossier.missing_approvals().is_empty() }
      dossier.signatures.all(other => other.role is not :witness)
    })
  })
}

// Otherwise a box could be called destroyed, and be shredded, with no certificate.
fn second_witnesses_make_certificates(before: State, after: State) -> Bool {
  after.signed.all_changes(before.signed, (box, _, row) => {
    dossier = row else return true
    earlier = before.signatures_for(box, dossier.contents)
    dossier.signatures.all(signature => earlier.has(signature)) or not dossier.has_two_witnesses()
  })
}

fn certificates_are_earned(before: State, after: State, tx: Tx) -> Bool {
  after.certificates.all_changes(before.certificates, (box, _, certificate) => {
    is_earned(certificate else return true, box, before, tx)
  })
}

fn is_earned(certificate: Certificate, box: Str, state: State, tx: Tx) -> Bool {
  claim if result {
    state.may_be_destroyed(box, time.date(certificate.destroyed_at))
      and state.are_exactly_inside(certificate.dossier.contents, box)
      and (every item in certificate.dossier.contents { state.is_true_to_register(item) })
      and certificate.dossier.is_approved()
      and certificate.dossier.is_witnessed()
  }

  Certificate { storeroom, destroyed_at, dossier, batch } = certificate
  earlier = state.dossier(box)
  state.boxes.get(box) == RecordsBox { storeroom, batch }
    and destroyed_at == tx.now
    and state.role_of(tx.user_id) == :witness
    and dossier.contents == earlier.contents
    and dossier.status(time.date(tx.now)) is :destroyed
    and dossier.signatures.all(signature => {
      earlier.signatures.has(signature)
        or is_callers(signature, state, tx)
        or (batch is some(code) and was_given_for(signature, code, Seal(box, dossier), state))
    })
}

fn was_given_for(signature: Signature, batch: Str, seal: Seal, state: State) -> Bool {
  state.first_witness(batch) is some(first)
    and first.signature == signature
    and first.seals.has(seal)
}

fn destructions_are_final(before: State, after: State) -> Bool {
  after.certificates.all_old_rows(before.certificates, _ => false)
    and after.certificates.all_changes(before.certificates, (box, _, _) => not after.boxes.has(box))
    and after.boxes.all_changes(
      before.boxes,
      (code, _, box) => box is none or not after.is_destroyed(code),
    )
    and after.files.all_old_rows(before.files, file => not after.is_destroyed(file.box))
    and after.files.all_new_values(
      before.files,
      file => file.box,
      box => not after.is_destroyed(box),
    )
}

fn is_callers(signature: Signature, state: State, tx: Tx) -> Bool {
  signature.user_id == tx.user_id
    and state.role_of(tx.user_id) == signature.role
    and is_callers_stamp(signature.stamp, state, tx)
}

fn is_callers_stamp(stamp: Stamp, state: State, tx: Tx) -> Bool {
  state.people.get(tx.user_id)?.name == stamp.name and stamp.at == tx.now
}

fn boxes_have_room(before: State, after: State) -> Bool {
  after.files.all_new_values(
    before.files,
    file => file.box,
    box => after.file_count(box) <= max_files_in_box,
  )
}
