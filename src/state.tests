// These tests break each rule in `State.rules` on purpose. The routes never do, so nothing else
// would notice if a rule were weakened or removed.
import ./hold { Scope }
import ./samples { about, day, expired, hold_on, stamp, young }
import ./file { Description }

// Returns the name of the first rule that `user_id` would break by this edit.
fn broken_rule(before: State, user_id: Str, make_edit: fn(edit State)) -> Text? {
  var after = copy before, tx = saved_state.fake_tx(user_id, day("2027-03-01").start_of_day())
  make_edit(edit after)
  saved_state.run_rules(before, after, edit tx)
  tx.broken_rule.map(rule => "{rule.text()}")
}

test "only the administrator gives and takes roles" {
  promoted = Person { name: "Olga", role: :counsel }
  expect broken_rule(State {}, "olga", state => state.people.put("olga", promoted))
    == "only the administrator gives and takes roles"
}

// Box "b1" holds file "f1", which is old enough to go.
fn stocked() -> State {
  var state = State {}
  state.people.put("cora", Person { name: "cora", role: :counsel })
  state.people.put("olga", Person { name: "olga", role: :officer })
  state.departments.put("finance", "Finance")
  state.schedules.put("invoices", Schedule {
    title: "Invoices",
    period: :years(7),
    start: :last_date,
  })

  for box in ["b1", "b2"] { state.boxes.put(box, RecordsBox { storeroom: "cellar" }) }
  state.files.put("f1", File("b1", expired()))
  state
}

fn keep_records(edit state: State, which: Int) {
  match which {
    0 => state.departments.put("hr", "Personnel")
    1 => _ = state.schedules.update("invoices", schedule => { schedule.period = :years(0) })
    2 => state.matters.put("k1", Matter("Lease", :contract, day("2012-01-01")))
    3 => state.files.put("f1", File("b1", young()))
    4 => state.files.put("f1", File("b2", expired()))
    5 => state.boxes.put("b1", RecordsBox { storeroom: "attic" })
    6 => state.batches.put("jan", Batch { storeroom: "cellar" })
    else => state.boxes.remove("b2")
  }
}

test "only the officer keeps the register" {
  which = each(0..8)
  expect broken_rule(stocked(), "olga", state => keep_records(edit state, which)) is none
  for other in ["cora", "nobody", ""] {
    expect broken_rule(stocked(), other, state => keep_records(edit state, which))
      == "only the officer keeps the register"
  }
}

test "all that a file names is registered" {
  broken = broken_rule(stocked(), "olga", state => match each(0..7) {
    0 => state.files.put("f1", File("b3", expired()))
    1 => state.files.put("f1", File("b1", Description { ..expired(), department: "hr" }))
    2 => state.files.put("f1", File("b1", Description { ..expired(), schedule: "bills" }))
    3 => state.files.put("f2", File("b1", Description { ..expired(), matter: "k1" }))
    4 => state.departments.remove("finance")
    5 => state.schedules.remove("invoices")
    else => state.boxes.remove("b1")
  })

  expect broken == "all that a file names is registered"
}

test "a matter's end isn't recorded before its day" {
  (today, tomorrow) =
    (Matter("Lease", :contract, day("2027-03-01")), Matter("Lease", :contract, day("2027-03-02")))
  expect broken_rule(stocked(), "olga", state => state.matters.put("k1", today)) is none
  expect broken_rule(stocked(), "olga", state => state.matters.put("k1", tomorrow))
    == "a matter's end isn't recorded before its day"
}

test "no file drops off the register" {
  expect broken_rule(stocked(), "olga", state => state.files.remove("f1"))
    == "no file drops off the register"
}

fn add_files(edit state: State, count: Int) {
  for number in 0..count { state.files.put("more-{number}", File("b1", expired())) }
}

test "a box has at most 1,000 files" {
  expect broken_rule(stocked(), "olga", state => add_files(edit state, 999)) is none
  expect broken_rule(stocked(), "olga", state => add_files(edit state, 1_000))
    == "a box holds at most 1,000 files"
}

fn signature(user_id: Str, role: Role) -> Signature {
  Signature { user_id, role, stamp: stamp(user_id) }
}

fn false_stamps(name: Str) -> List<Stamp> {
  [stamp("someone else"), Stamp { name, at: Moment.epoch() }]
}

test "people sign only as themselves, and only for a box whose files may all go" {
  rule = "people sign only as themselves, and only for a box whose files may all go"
  var state = stocked()
  by_cora = Dossier { contents: state.contents("b1"), signatures: [signature("cora", :counsel)] }
  as_witness = Dossier { ..by_cora, signatures: [signature("cora", :witness)] }
  expect broken_rule(state, "cora", after => after.signed.put("b1", by_cora)) is none
  expect broken_rule(state, "olga", after => after.signed.put("b1", by_cora)) == rule
  expect broken_rule(state, "cora", after => after.signed.put("b1", as_witness)) == rule
  for wrong in false_stamps("cora") {
    forged = Dossier {
      ..by_cora,
      signatures: [Signature { ..by_cora.signatures[0], stamp: wrong }],
    }

    expect broken_rule(state, "cora", after => after.signed.put("b1", forged)) == rule
  }

  state.holds.put("h1", acme_hold())
  held = Dossier { ..by_cora, contents: state.contents("b1") }
  expect broken_rule(state, "cora", after => after.signed.put("b1", by_cora)) == rule
  expect broken_rule(state, "cora", after => after.signed.put("b1", held)) == rule
}

fn acme_hold() -> Hold { hold_on(Scope { subjects: ["Acme"] }) }

test "only counsel places a hold, and it changes only by their releasing it" {
  rule = "only counsel places a hold, and it changes only by their releasing it"
  var held = stocked()
  held.holds.put("h1", acme_hold())
  released = acme_hold().release(stamp("cora"))
  expect broken_rule(held, "cora", state => state.holds.put("h1", released)) is none
  expect broken_rule(held, "olga", state => state.holds.put("h1", released)) == rule
  expect broken_rule(held, "olga", state => state.holds.put("h2", acme_hold())) == rule
  expect broken_rule(held, "cora", state => state.holds.put("h1", hold_on(Scope {}))) == rule
  expect broken_rule(held, "cora", state => state.holds.remove("h1")) == rule

  expect broken_rule(held, "cora", state => state.holds.put("h2", acme_hold())) is none
  expect broken_rule(held, "cora", state => state.holds.put("h2", released)) == rule
  for wrong in false_stamps("cora") {
    expect broken_rule(held, "cora", state => state.holds.put("h2", Hold("Audit", Scope {}, wrong)))
      == rule
    expect broken_rule(held, "cora", state => state.holds.put("h1", acme_hold().release(wrong)))
      == rule
  }
}

test "no edit takes a file out of a hold" {
  var held = stocked()
  held.holds.put("h1", acme_hold())
  expect broken_rule(held, "olga", state => state.files.put("f1", File("b1", about("Globex"))))
    == "no edit takes a file out of a hold"
}

// File "f1" names the contract "k1", whose title is all that hold "h1" finds it by.
fn held_by_title() -> State {
  var state = stocked()
  state.matters.put("k1", Matter("Globex lease", :contract))
  state.matters.put("k2", Matter("Cleaning", :contract))
  state.files.put("f1", File("b1", Description { ..expired(), matter: "k1" }))
  state.holds.put("h1", hold_on(Scope { subjects: ["Globex"] }))
  state
}

test "only the officer corrects a title" {
  corrected = Matter("Globex rent", :contract)
  expect broken_rule(held_by_title(), "olga", state => state.matters.put("k1", corrected)) is none
  expect broken_rule(held_by_title(), "cora", state => state.matters.put("k1", corrected))
    == "only the officer keeps the register"
}

test "a matter stays registered, and correcting its title changes no file's retention" {
  ended = Matter("Globex lease", :contract, day("2012-01-01"))
  expect broken_rule(held_by_title(), "olga", state => state.matters.put("k1", ended)) is none
  broken = broken_rule(held_by_title(), "olga", state => {
    state.matters.put("k1", Matter("Globex rent", :contract))
    match each(0..6) {
      0 => state.matters.remove("k1")
      1 => state.matters.put("k1", Matter("Globex rent", :case))
      2 => state.matters.put("k1", Matter("Globex rent", :contract, day("2012-01-01")))
      3 => state.matters.put("k2", Matter("Cleaning", :contract, day("2012-01-01")))
      4 => _ = state.schedules.update("invoices", schedule => { schedule.period = :years(0) })
      else => state.files.put("f1", File("b1", Description { ..young(), matter: "k1" }))
    }
  })

  expect broken == "a matter stays registered, and correcting its title changes no file's retention"
}

test "no corrected title takes a file out of a hold" {
  var state = held_by_title()
  corrected = Matter("Lease", :contract)
  expect broken_rule(state, "olga", after => after.matters.put("k1", corrected))
    == "no corrected title takes a file out of a hold"

  // The held file comes after a whole group of files that the hold doesn't reach.
  state.holds.put("h1", hold_on(Scope { subjects: ["Globex Acme"] }))
  for number in 0..files_at_once {
    state.files.put("e{number}", File("b2", Description { ..about("Rent"), matter: "k1" }))
  }

  expect broken_rule(state, "olga", after => after.matters.put("k1", corrected))
    == "no corrected title takes a file out of a hold"

  state.files.remove("f1")
  expect broken_rule(state, "olga", after => after.matters.put("k1", corrected)) is none
}

// Box "b1" lacks only Wanda's signature, and the certificate is the one that she would complete.
fn at_the_shredder() -> (State, Certificate) {
  var state = stocked()
  signatures: List<Signature> = [
    signature("fay", :approver("finance")),
    signature("cora", :counsel),
    signature("walt", :witness),
    signature("wanda", :witness),
  ]

  for signer in signatures {
    state.people.put(signer.user_id, Person { name: signer.user_id, role: signer.role })
  }

  dossier = Dossier { contents: state.contents("b1"), signatures }
  state.signed.put("b1", Dossier { ..dossier, signatures: signatures[..3] })
  (
    state,
    Certificate { storeroom: "cellar", destroyed_at: day("2027-03-01").start_of_day(), dossier },
  )
}

fn shred(edit state: State, certificate: Certificate) {
  state.certificates.put("b1", certificate)
  state.boxes.remove("b1")
}

// The rule that `signer` breaks by saving these signatures for box "b1", when it has the `earlier`
// ones. Each is given by its place on the certificate.
fn broken_by_signing(signer: Str, earlier: [Int], saved: [Int]) -> Text? {
  var (state, certificate) = at_the_shredder()
  Dossier { contents, signatures } = certificate.dossier
  state.signed.put("b1", Dossier { contents, signatures: earlier.map(at => signatures[at]) })
  dossier = Dossier { contents, signatures: saved.map(at => signatures[at]) }
  broken_rule(state, signer, after => after.signed.put("b1", dossier))
}

test "witnesses sign after the last approval" {
  rule = "witnesses sign after the last approval"
  expect broken_by_signing("walt", [0, 1], [0, 1, 2]) is none
  expect broken_by_signing("walt", [0], [0, 2]) == rule
  expect broken_by_signing("cora", [0, 2], [0, 1]) is none
  expect broken_by_signing("cora", [0, 2], [0, 2, 1]) == rule
}

test "so an approval never completes a certificate" {
  var (state, certificate) = at_the_shredder()
  var dossier = certificate.dossier
  dossier.signatures.retain(signature => signature.user_id != "cora")
  state.signed.put("b1", dossier)
  expect broken_rule(state, "cora", after => shred(edit after, certificate))
    == "a certificate is for exactly what was cleared and witnessed"
}

test "nobody signs beside someone who has lost their role" {
  var (state, certificate) = at_the_shredder()
  Dossier { contents, signatures } = certificate.dossier
  state.signed.put("b1", Dossier { contents, signatures: signatures[..2] })
  state.people.remove("cora")
  witnessed = Dossier { contents, signatures: signatures[..3] }
  expect broken_rule(state, "walt", after => after.signed.put("b1", witnessed))
    == "people sign only as themselves, and only for a box whose files may all go"
}

test "the second witness's signature is saved only on a certificate" {
  expect broken_by_signing("wanda", [0, 1, 2], [0, 1, 2, 3])
    == "the second witness's signature is saved only on a certificate"
}

test "a certificate is for exactly what was cleared and witnessed" {
  var (state, certificate) = at_the_shredder()
  expect broken_rule(state, "wanda", after => shred(edit after, certificate)) is none
  match each(0..8) {
    0 => state.holds.put("h1", acme_hold())
    1 => state.files.put("f2", File("b1", expired()))
    2 => state.signed.remove("b1")
    3 => state.people.remove("cora")
    4 => certificate.destroyed_at = Moment.epoch()
    5 => certificate.storeroom = "attic"
    6 => certificate.dossier.signatures[each(0..4)].stamp = false_stamps("wanda")[each(0..2)]
    else => _ = certificate.dossier.signatures.remove(each(0..4))
  }

  expect broken_rule(state, "wanda", after => shred(edit after, certificate))
    == "a certificate is for exactly what was cleared and witnessed"
}

test "a destruction is final" {
  var (state, certificate) = at_the_shredder()
  expect broken_rule(state, "wanda", after => after.certificates.put("b1", certificate))
    == "a destruction is final"

  shred(edit state, certificate)
  broken = broken_rule(state, "olga", after => match each(0..4) {
    0 => after.certificates.remove("b1")
    1 => after.boxes.put("b1", RecordsBox { storeroom: "cellar" })
    2 => after.files.put("f1", File("b2", expired()))
    else => after.files.put("f2", File("b1", expired()))
  })

  expect broken == "a destruction is final"
}

// Batch "jan" has boxes "b1" and "b2". Both are approved, and Walt has witnessed the batch.
fn batched() -> State {
  var (state, certificate) = at_the_shredder()
  state.files.put("f2", File("b2", expired()))
  state.boxes.put("b3", RecordsBox { storeroom: "cellar" })
  state.batches.put("jan", Batch { storeroom: "cellar" })
  for box in ["b1", "b2"] {
    signatures = copy certificate.dossier.signatures[..2]
    state.signed.put(box, Dossier { contents: state.contents(box), signatures })
    state.join_batch(box, "jan")
  }

  state.witnessed.put("jan", signed_for_jan(state, "walt"))
  state
}

fn jan(state: State) -> BatchDossier { state.batch_dossier("jan", day("2027-03-01")) }

fn signed_for_jan(state: State, name: Str) -> FirstWitness {
  FirstWitness { signature: signature(name, :witness), seals: jan(state).seals() }
}

fn shred_jan(edit state: State, boxes: [BatchedBox]) {
  witnesses: List<Signature> = [signature("walt", :witness), signature("wanda", :witness)]
  dossier = BatchDossier { today: day("2027-03-01"), boxes, witnesses }
  state.destroy_batch("jan", dossier, day("2027-03-01").start_of_day())
}

test "a box is in one open batch at most" {
  broken = broken_rule(batched(), "olga", state => {
    state.batches.put("feb", Batch { storeroom: "cellar" })
    match each(0..5) {
      0 => state.join_batch("b1", "feb")
      1 => state.join_batch("b3", "jan")
      2 => state.join_batch("b3", "mar")
      3 => state.boxes.put("b3", RecordsBox { storeroom: "attic", batch: "feb" })
      else => state.boxes.put("b1", RecordsBox { storeroom: "attic" })
    }
  })

  expect broken == "a box is in one open batch at most"
}

test "a box in a batch takes no more files" {
  file = each("f2", "f3")
  expect broken_rule(batched(), "olga", state => state.files.put(file, File("b3", expired())))
    is none
  expect broken_rule(batched(), "olga", state => state.files.put(file, File("b1", expired())))
    == "a box in a batch takes no more files"
}

test "a batch is never edited, and a cancelled one leaves nothing behind" {
  before = batched()
  expect broken_rule(before, "olga", state => state.cancel_batch("jan")) is none
  broken = broken_rule(before, "olga", state => {
    state.cancel_batch("jan")
    match each(0..3) {
      0 => state.batches.put("jan", Batch { storeroom: "attic" })
      1 => state.join_batch("b1", "jan")
      else => state.witnessed.put("jan", signed_for_jan(before, "walt"))
    }
  })

  expect broken == "a batch is never edited, and a cancelled one leaves nothing behind"
}

test "a first witness signs only as themselves, for exactly a cleared batch" {
  var state = batched(), first = signed_for_jan(state, "wanda")
  state.witnessed.remove("jan")
  expect broken_rule(state, "wanda", after => after.witnessed.put("jan", first)) is none
  match each(0..7) {
    0 => first.signature = signature("walt", :witness)
    1 => first.signature.stamp = false_stamps("wanda")[each(0..2)]
    2 => first.seals.truncate(1)
    3 => state.signed.remove("b2")
    4 => state.holds.put("h1", acme_hold())
    5 => {
      state.cancel_batch("jan")
      first.seals = []
    }
    else => state.witnessed.put("jan", signed_for_jan(state, "walt"))
  }

  expect broken_rule(state, "wanda", after => after.witnessed.put("jan", first))
    == "a first witness signs only as themselves, for exactly a cleared batch"
}

test "a box in a batch takes only approvals, which end the batch's witness" {
  rule = "a box in a batch takes only approvals, which end the batch's witness"
  var state = batched()
  approved = state.dossier("b1")
  witnessed = Dossier {
    ..approved,
    signatures: approved.signatures + [signature("wanda", :witness)],
  }

  expect broken_rule(state, "wanda", after => after.save_approval("b1", witnessed)) == rule

  expect state.withdraw("b1", "cora")
  expect broken_rule(state, "cora", after => after.save_approval("b1", approved)) is none
  expect broken_rule(state, "cora", after => after.signed.put("b1", approved)) == rule
}

test "a batch destroys no box that must be kept, lacks an approval or wasn't witnessed" {
  var state = batched()
  match each(0..4) {
    0 => {
      state.holds.put("h1", acme_hold())
      state.witnessed.put("jan", signed_for_jan(state, "walt"))
    }
    1 => state.signed.remove("b2")
    2 => state.people.remove("walt")
    else => _ = state.witnessed.update("jan", first => { first.seals[1].fingerprint = "other" })
  }

  expect broken_rule(state, "wanda", after => shred_jan(edit after, jan(state).boxes))
    == "a certificate is for exactly what was cleared and witnessed"
}

test "a batch is destroyed whole, as both witnesses signed for it" {
  rule = "a batch is destroyed whole, as both witnesses signed for it"
  var state = batched()
  boxes = jan(state).boxes
  expect broken_rule(state, "wanda", after => shred_jan(edit after, boxes)) is none
  expect broken_rule(state, "wanda", after => shred_jan(edit after, boxes[..1])) == rule
  expect broken_rule(state, "wanda", after => {
    shred_jan(edit after, boxes[..1])
    _ = after.batch_certificates.update("jan", certificate => certificate.boxes.push("b2"))
  }) == rule

  expect broken_rule(state, "wanda", after => {
    shred_jan(edit after, boxes[..1])
    after.batch_certificates.remove("jan")
  }) == "a box is in one open batch at most"

  // Walt signed for both boxes.
  state.leave_batch("b2")
  expect broken_rule(state, "wanda", after => shred_jan(edit after, boxes[..1])) == rule

  shred_jan(edit state, boxes[..1])
  expect broken_rule(state, "wanda", after => after.batch_certificates.remove("jan")) == rule
}
