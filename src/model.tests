// Runs steps on the real server and on a plain model, which is written from SPEC.md, README.md and
// NOTES.md, and calls none of the service's code. They have to agree on each reply, and then on
// every box and batch.
import json
import server/scenarios { Reply, TestClient, kill, start, wait }
import ./cellar { make_batch, reviewed_batch }
import ./scenes { Office, appointed, column, reviewed, with_office }

type Crate = left | right
type Lot = jan | feb
type Paper = bills | payroll | rent | receipts
type Department = finance | hr
type Topic = acme | globex
type Signer = fay | hal | cora | walt | wanda

// A run begins on 2027-03-01, so a file from `in_2020` comes of age after a day, if it's kept for
// seven years. Dates are texts, which sort as the days do.
table Span | first: Str   | last: Str {
  in_2010  | "2010-01-01" | "2010-12-31"
  in_2020  | "2019-06-01" | "2020-03-01"
  in_2024  | "2024-01-01" | "2024-06-30"
}

// How long invoices are kept. Files on the lease are kept for six years from its end.
table Term    | years: Int? {
  one_year    | 1
  seven_years | 7
  permanent   | none
}

table LeaseEnd | day: Str? {
  running      | none
  in_2012      | "2012-01-01"
  in_2021      | "2021-03-02"
}

// A file on the lease is also about the topic in the lease's title.
table LeaseTitle | text: Str      | topic: Topic? {
  misspelled     | "Glboex lease" | none
  with_globex    | "Globex lease" | :globex
  with_acme      | "Acme lease"   | :acme
}

table Post    | role: Str {
  for_finance | `{"approver":"finance"}`
  for_hr      | `{"approver":"hr"}`
  counsel     | `"counsel"`
  witness     | `"witness"`
  dismissed   | ""
}

// A hold's scope. The dates are at the very edges of the files' spans.
table Dispute  | topic: Topic? | department: Department? | from: Str?   | to: Str? {
  on_globex    | :globex       | none                    | none         | none
  on_personnel | none          | :hr                     | none         | none
  until_2010   | none          | :finance                | none         | "2010-01-01"
  from_2020    | :acme         | none                    | "2020-03-01" | none
  in_between   | none          | none                    | "2011-01-01" | "2019-05-31"
}

data About { topic: Topic, department: Department, span: Span, is_on_lease: Bool = false }
type Correction = topic(Topic) | department(Department) | span(Span) | on_lease(Bool)

type Step =
  | move(Paper, Crate)
  | correct(Paper, Correction)
  | place(Dispute)
  | release_oldest
  | end_lease(LeaseEnd)
  | retitle(LeaseTitle)
  | set_term(Term)
  | appoint(Signer, Post)
  | sign(Signer, Crate)
  | sign_up_to(Signer, Crate)  // everyone up to them in turn, so that short runs get far
  | withdraw(Signer, Crate)
  | make(Lot)
  | take_out(Lot, Crate)
  | cancel(Lot)
  | sign_lot(Signer, Lot)
  | sign_lot_up_to(Signer, Lot)
  | withdraw_from_lot(Signer, Lot)
  | next_day
  | crash

data ModelHold { id: Text, dispute: Dispute, is_released: Bool = false }

// What a signer sees of one file.
data Sight { paper: Paper, about: About, term: Term?, lease_end: LeaseEnd?, holds: List<ModelHold> }

// `overtaken_by` has the holds that have covered one of its files since, while they were in force.
data Signed { signer: Signer, post: Post, day: Text, overtaken_by: List<Text> = [] }
data ModelBox { signed_for: List<Sight> = [], signed: List<Signed> = [], is_gone: Bool = false }

// What a signer sees of a batch.
type LotSight = List<(Crate, List<Sight>)>

data ModelBatch {
  crates: List<Crate>,
  signed_for: LotSight = [],
  witnesses: List<Signed> = [],
  is_gone: Bool = false,
}

// Each list is in the order of the cases that it's by.
data Model {
  places: List<Crate> = [:left, :left, :left, :right],
  abouts: List<About> = [
    About { topic: :globex, department: :finance, span: :in_2010 },
    About { topic: :acme, department: :hr, span: :in_2010 },
    About { topic: :acme, department: :finance, span: :in_2010, is_on_lease: true },
    About { topic: :acme, department: :finance, span: :in_2020 },
  ],
  boxes: List<ModelBox> = [ModelBox {}, ModelBox {}],
  batches: List<ModelBatch?> = [none, none],
  posts: List<Post> = [:for_finance, :for_hr, :counsel, :witness, :witness],
  holds: List<ModelHold> = [],
  lease_end: LeaseEnd = :in_2012,
  lease_title: LeaseTitle = :misspelled,
  term: Term = :seven_years,
  days_passed: Int = 0,
}

fn Model.today(self) -> Text { "2027-03-{(1 + @days_passed).zero_pad(2)}" }

fn Model.signature(self, signer: Signer) -> Signed {
  Signed { signer, post: @posts[Int(signer)], day: @today() }
}

fn Model.counts(self, signed: Signed) -> Bool {
  signed.overtaken_by.is_empty() and @posts[Int(signed.signer)] == signed.post
}

fn covers(dispute: Dispute, about: About, title: LeaseTitle) -> Bool {
  topic = dispute.topic else about.topic
  (topic == about.topic or (about.is_on_lease and title.topic == topic))
    and (dispute.department else about.department) == about.department
    and (dispute.from else "0000") <= about.span.last
    and about.span.first <= (dispute.to else "9999")
}

fn Model.sights(self, crate: Crate) -> List<Sight> {
  if @boxes[Int(crate)].is_gone { return @boxes[Int(crate)].signed_for }
  Paper.all
    .filter(paper => @places[Int(paper)] == crate)
    .sorted_by(paper => paper.name)
    .map(paper => {
      about = @abouts[Int(paper)]
      Sight {
        paper,
        about,
        term: if about.is_on_lease { none } else { some(@term) },
        lease_end: if about.is_on_lease { some(@lease_end) } else { none },
        holds: @holds.filter(hold => covers(hold.dispute, about, @lease_title)),
      }
    })
}

fn years_after(day: Str, years: Int) -> Text {
  "{(day[..4].to_int() else panic("that isn't a date")) + years}{day[4..]}"
}

// Each is in JSON.
fn Model.obstacles(self, sight: Sight) -> List<Text> {
  var found = List<Text>()
  ids = sight.holds.filter(hold => not hold.is_released).map(hold => hold.id)
  if not ids.is_empty() { found.push(json.object().put("held", ids).finish()) }

  last_paper = sight.about.span.last
  last_day = match sight.lease_end {
    some(end) => years_after(max(last_paper, end.day else return found + [`"awaiting_event"`]), 6)
    none => years_after(last_paper, sight.term?.years else return found + [`"permanent"`])
  }

  if @today() <= last_day {
    found.push(json.object().put("too_young", last_day).finish())
  }

  found
}

fn Model.kept(self, crate: Crate) -> List<Sight> {
  @sights(crate).filter(sight => not @obstacles(sight).is_empty())
}

// The signatures that count.
fn Model.signed(self, crate: Crate) -> List<Signed> {
  box = @boxes[Int(crate)]
  if box.is_gone { return box.signed }
  if box.signed_for != @sights(crate) { return [] }
  box.signed.filter(signed => @counts(signed))
}

fn Model.awaits(self, post: Post, crate: Crate) -> Bool {
  owners = @sights(crate).map(sight => sight.about.department)
  @signed(crate).all(signed => signed.post != post) and match post {
    :for_finance => owners.has(:finance)
    :for_hr => owners.has(:hr)
    :counsel => true
    :witness | :dismissed => false
  }
}

fn Model.status(self, crate: Crate) -> Text {
  if @boxes[Int(crate)].is_gone { return "destroyed" }
  if @sights(crate).is_empty() { return "empty" }
  if not @kept(crate).is_empty() { return "blocked" }
  if Post.all.any(post => @awaits(post, crate)) { "awaiting_approval" } else { "cleared" }
}

// This and the next four return the code of the refusal, or else "ok".
fn Model.sign(edit self, signer: Signer, crate: Crate) -> Text {
  (post, status) = (@posts[Int(signer)], @status(crate))
  var signed = @signed(crate)
  if post is :dismissed { return "no_role" }
  if post is :witness and @open_lot(crate) is not none { return "in_batch" }
  if status is "destroyed" | "empty" | "blocked" { return status }
  if post is :witness {
    if status != "cleared" { return "not_cleared" }
    if signed.any(earlier => earlier.signer == signer) { return "already_signed" }
  } else {
    if signed.any(earlier => earlier.post == post) { return "already_signed" }
    if not @awaits(post, crate) { return "not_owner" }
    signed.retain(earlier => earlier.post is not :witness)
    if @open_lot(crate) is some(lot) and edit @batches[Int(lot)] is some(batch) {
      batch.witnesses = []
    }
  }

  signed.push(@signature(signer))
  is_gone = signed.count(each_one => each_one.post is :witness) == 2
  @boxes[Int(crate)] = ModelBox { signed_for: @sights(crate), signed, is_gone }
  "ok"
}

fn Model.withdraw(edit self, signer: Signer, crate: Crate) -> Text {
  if @posts[Int(signer)] is :dismissed { return "no_role" }
  edit box = @boxes[Int(crate)]
  if box.is_gone { return "destroyed" }
  _ = box.signed.remove(box.signed.find_where(it => it.signer == signer) else return "not_found")
  "ok"
}

fn Model.move(edit self, paper: Paper, to: Crate) -> Text {
  if @open_lot(to) is not none { return "in_batch" }
  if @boxes[Int(@places[Int(paper)])].is_gone or @boxes[Int(to)].is_gone { return "destroyed" }
  @places[Int(paper)] = to
  "ok"
}

fn Model.correct(edit self, paper: Paper, now: About) -> Text {
  if @boxes[Int(@places[Int(paper)])].is_gone { return "destroyed" }
  for hold in @holds {
    if hold.is_released { continue }
    was_covered = covers(hold.dispute, @abouts[Int(paper)], @lease_title)
    if was_covered and not covers(hold.dispute, now, @lease_title) { return "held" }
  }

  @abouts[Int(paper)] = now
  "ok"
}

fn Model.loses(self, hold: ModelHold, about: About, title: LeaseTitle) -> Bool {
  covers(hold.dispute, about, @lease_title) and not covers(hold.dispute, about, title)
}

fn Model.retitle(edit self, title: LeaseTitle) -> Text {
  for hold in @holds {
    if not hold.is_released and @abouts.any(about => @loses(hold, about, title)) { return "held" }
  }

  @lease_title = title
  "ok"
}

// Notes the holds that cover any of these files now. An overtaken signature never counts again, but
// it can be withdrawn until its hold is released.
fn Model.overtaken(self, signatures: List<Signed>, signed_for: [Sight]) -> List<Signed> {
  in_force = @holds.filter(
    hold => not hold.is_released and signed_for.any(sight => {
      covers(hold.dispute, @abouts[Int(sight.paper)], @lease_title)
    })
  )

  signatures
    .map(signed => Signed {
      ..signed,
      overtaken_by: signed.overtaken_by + in_force.map(it => it.id),
    })
    .filter(signed => not @holds.any(hold => hold.is_released and signed.overtaken_by.has(hold.id)))
}

// This follows every step, so it doesn't matter how a file came under a hold.
fn Model.note_holds(edit self) {
  for crate in Crate.all {
    box = @boxes[Int(crate)]
    if not box.is_gone {
      @boxes[Int(crate)].signed = @overtaken(box.signed, box.signed_for)
    }
  }

  for lot in Lot.all {
    batch = @batches[Int(lot)] else continue
    if batch.is_gone { continue }
    sights = batch.signed_for.filter(it => batch.crates.has(it.0)).flat_map(it => it.1)
    @batches[Int(lot)] = ModelBatch { ..batch, witnesses: @overtaken(batch.witnesses, sights) }
  }
}

fn Model.lot(self, crate: Crate) -> Lot? {
  Lot.all.first_where(lot => @batches[Int(lot)] is some(batch) and batch.crates.has(crate))
}

fn Model.open_lot(self, crate: Crate) -> Lot? {
  if @boxes[Int(crate)].is_gone { none } else { @lot(crate) }
}

fn Model.lot_sight(self, batch: ModelBatch) -> LotSight {
  batch.crates.map(crate => (crate, @sights(crate)))
}

// The witnesses who count.
fn Model.witnesses(self, batch: ModelBatch) -> List<Signed> {
  if batch.is_gone { return batch.witnesses }
  if batch.signed_for != @lot_sight(batch) { return [] }
  batch.witnesses.filter(signed => @counts(signed))
}

fn Model.lot_status(self, batch: ModelBatch) -> Text {
  if batch.is_gone { return "destroyed" }
  if batch.crates.any(crate => @status(crate) is "blocked" | "empty") { return "blocked" }
  if batch.crates.all(crate => @status(crate) == "cleared") {
    "cleared"
  } else {
    "awaiting_approval"
  }
}

// This and the next four also return the code of the refusal, or else "ok".
fn Model.make(edit self, lot: Lot) -> Text {
  if @batches[Int(lot)] is not none { return "taken" }
  crates = Crate.all.filter(
    crate => @status(crate) is "awaiting_approval" | "cleared" and @lot(crate) is none
  )
  if crates.is_empty() { return "empty" }
  for crate in crates {
    @boxes[Int(crate)].signed.retain(signed => signed.post is not :witness)
  }

  @batches[Int(lot)] = ModelBatch { crates }
  "ok"
}

fn Model.cancel(edit self, lot: Lot) -> Text {
  if (@batches[Int(lot)] else return "not_found").is_gone { return "destroyed" }
  @batches[Int(lot)] = none
  "ok"
}

fn Model.take_out(edit self, lot: Lot, crate: Crate) -> Text {
  edit batch = @batches[Int(lot)] else return "not_found"
  if batch.is_gone { return "destroyed" }
  _ = batch.crates.remove(batch.crates.find(crate) else return "not_found")
  if batch.crates.is_empty() { @cancel(lot) } else { "ok" }
}

fn Model.sign_lot(edit self, signer: Signer, lot: Lot) -> Text {
  post = @posts[Int(signer)]
  if post is :dismissed { return "no_role" }
  batch = copy (@batches[Int(lot)] else return "not_found")
  status = @lot_status(batch)
  if status is "destroyed" | "blocked" { return status }
  if post is not :witness {
    var outcomes = List<Text>()
    for crate in batch.crates { outcomes.push(@sign(signer, crate)) }
    if outcomes.has("ok") { return "ok" }
    return if outcomes.has("already_signed") { "already_signed" } else { "not_owner" }
  }

  if status != "cleared" { return "not_cleared" }
  if @witnesses(batch).any(earlier => earlier.signer == signer) { return "already_signed" }
  witnesses = @witnesses(batch) + [@signature(signer)]
  is_gone = witnesses.size == 2
  @batches[Int(lot)] = ModelBatch { ..batch, signed_for: @lot_sight(batch), witnesses, is_gone }
  if is_gone {
    for crate in batch.crates {
      signed = @signed(crate) + witnesses
      @boxes[Int(crate)] = ModelBox { signed_for: @sights(crate), signed, is_gone }
    }
  }

  "ok"
}

fn Model.withdraw_from_lot(edit self, signer: Signer, lot: Lot) -> Text {
  if @posts[Int(signer)] is :dismissed { return "no_role" }
  edit batch = @batches[Int(lot)] else return "not_found"
  if batch.is_gone { return "destroyed" }
  var had_signed = batch.witnesses.any(signed => signed.signer == signer)
  batch.witnesses.retain(signed => signed.signer != signer)
  for crate in copy batch.crates {
    if @withdraw(signer, crate) == "ok" { had_signed = true }
  }

  if had_signed { "ok" } else { "not_found" }
}

fn Model.would_take(self, signer: Signer, lot: Lot) -> Bool {
  var trial = copy self
  trial.sign_lot(signer, lot) == "ok"
}

fn About.corrected(self, correction: Correction) -> About {
  match correction {
    :topic(topic) => About { ..self, topic }
    :department(department) => About { ..self, department }
    :span(span) => About { ..self, span }
    :on_lease(is_on_lease) => About { ..self, is_on_lease }
  }
}

// The description, in JSON.
fn About.described(self) -> Text {
  subjects: List<Text> = [@topic.name]
  fields = json.object()
    .put("title", "Papers")
    .put("department", @department.name)
    .put("subjects", subjects)
    .put("first_date", @span.first)
    .put("last_date", @span.last)
  if not @is_on_lease { return fields.put("schedule", "invoices").finish() }
  fields.put("schedule", "contracts").put("matter", "lease").finish()
}

data ScopeBody is json.Json {
  subjects: List<Text>,
  departments: List<Text>,
  from: Text?,
  to: Text?,
}

fn hold_body(dispute: Dispute) -> Text {
  scope = ScopeBody {
    subjects: if dispute.topic is some(topic) { [topic.name] } else { [] },
    departments: if dispute.department is some(department) { [department.name] } else { [] },
    from: dispute.from,
    to: dispute.to,
  }

  json.object().put("title", "Lawsuit").put("scope", scope).finish()
}

// Carl places and releases the holds, since Cora's role may change.
data Cast { office: Office, carl: TestClient, signers: List<TestClient> }

fn outcome(reply: Reply) -> Text {
  if reply.status() < 300 { "ok" } else { reply.text_at("error") }
}

// Takes the step on the server and in the model.
fn Model.follow(edit self, cast: Cast, step: Step) {
  Office { admin, officer, .. } = cast.office
  match step {
    :move(paper, to) => expect outcome(cast.office.move([paper.name], to.name)) == @move(paper, to)
    :correct(paper, correction) => {
      now = @abouts[Int(paper)].corrected(correction)
      reply = officer.put("/files/{paper.name}/description", now.described())
      expect outcome(reply) == @correct(paper, now)
    }
    :place(dispute) => {
      id = cast.carl.post("/holds", hold_body(dispute)).text_at("id")
      @holds.push(ModelHold { id, dispute })
    }
    :release_oldest => if edit @holds.first_where(hold => not hold.is_released) is some(oldest) {
      expect cast.carl.post("/holds/{oldest.id}/release", "").status() == 200
      oldest.is_released = true
    }
    :end_lease(end) => {
      reply = match end.day {
        some(day) => officer.put("/matters/lease/end", json.object().put("ended_on", day).finish())
        none => officer.delete("/matters/lease/end")
      }

      expect reply.status() == 200
      @lease_end = end
    }
    :retitle(title) => expect outcome(cast.office.retitle("lease", title.text)) == @retitle(title)
    :set_term(term) => {
      period = if term.years is some(years) { "\{\"years\":{years}}" } else { `"permanent"` }
      expect officer.patch("/schedules/invoices", `{"period":` + period + "}").status() == 200
      @term = term
    }
    :appoint(signer, post) => {
      path = "/people/{signer.name}"
      reply = if post is :dismissed {
        admin.delete(path)
      } else {
        admin.put(path, `{"role":` + post.role + "}")
      }

      expect outcome(reply) == "ok"
      @posts[Int(signer)] = post
    }
    :sign(signer, crate) => {
      // A destroyed box can't be looked at, so there's no fingerprint to send.
      seen = if @boxes[Int(crate)].is_gone {
        `{"fingerprint":""}`
      } else {
        reviewed(officer, crate.name)
      }

      action = if @posts[Int(signer)] is :witness { "witness" } else { "approve" }
      reply = cast.signers[Int(signer)].post("/boxes/{crate.name}/{action}", seen)
      expect outcome(reply) == @sign(signer, crate)
      if reply.status() == 200 { expect reply.text_at("status") == @status(crate) }
    }
    :sign_up_to(last, crate) => for signer in Signer.all[..=Int(last)] {
      @follow(cast, :sign(signer, crate))
    }
    :withdraw(signer, crate) => {
      reply = cast.signers[Int(signer)].delete("/boxes/{crate.name}/signature")
      expect outcome(reply) == @withdraw(signer, crate)
    }
    :make(lot) => expect outcome(make_batch(officer, lot.name)) == @make(lot)
    :take_out(lot, crate) => expect outcome(
      officer.delete("/batches/{lot.name}/boxes/{crate.name}")
    ) == @take_out(lot, crate)
    :cancel(lot) => expect outcome(officer.delete("/batches/{lot.name}")) == @cancel(lot)
    :sign_lot(signer, lot) => {
      seen = if @batches[Int(lot)] is none {
        `{"fingerprint":""}`
      } else {
        reviewed_batch(officer, lot.name)
      }

      action = if @posts[Int(signer)] is :witness { "witness" } else { "approve" }
      reply = cast.signers[Int(signer)].post("/batches/{lot.name}/{action}", seen)
      expect outcome(reply) == @sign_lot(signer, lot)
      if reply.status() == 200 and @batches[Int(lot)] is some(batch) {
        expect reply.text_at("status") == @lot_status(batch)
      }
    }
    :sign_lot_up_to(last, lot) => for signer in Signer.all[..=Int(last)] {
      @follow(cast, :sign_lot(signer, lot))
    }
    :withdraw_from_lot(signer, lot) => {
      reply = cast.signers[Int(signer)].delete("/batches/{lot.name}/signature")
      expect outcome(reply) == @withdraw_from_lot(signer, lot)
    }
    :next_day => {
      wait(24h)
      @days_passed += 1
    }
    :crash => {
      kill()
      start([])
    }
  }

  @note_holds()
}

fn Model.compare_box(self, officer: TestClient, crate: Crate) {
  (box, certificate) =
    (officer.get("/boxes/{crate.name}"), officer.get("/certificates/{crate.name}"))
  is_gone = @status(crate) == "destroyed"
  expect certificate.status() == if is_gone { 200 } else { 404 }
  expect box.text_at(if is_gone { "error" } else { "status" }) == @status(crate)

  listing = if is_gone { certificate } else { box }
  expect listing.text_at("storeroom") == "cellar"
  match @lot(crate) {
    some(lot) => expect listing.text_at("batch") == lot.name
    none => expect not listing.body.contains(`"batch"`)
  }

  expect column(listing, "files", "code") == @sights(crate).map(sight => "{sight.paper.name}")
  for index, sight in @sights(crate) {
    expect listing.json_at("files.{index}.description") == sight.about.described()
    if is_gone { continue }
    expect box.json_at("files.{index}.obstacles") == "[{@obstacles(sight).join(",")}]"
    released = sight.holds.filter(hold => hold.is_released).map(hold => hold.id)
    expect box.json_at("files.{index}.released_from") == json.encode(released)
  }

  expect column(listing, "signatures", "name") == @signed(crate).map(it => "{it.signer.name}")
  for index, signed in @signed(crate) {
    expect listing.json_at("signatures.{index}.role") == signed.post.role
    expect listing.text_at("signatures.{index}.at").starts_with(signed.day)
  }

  if is_gone {
    expect @signed(crate).last()?.day == certificate.text_at("destroyed_at")[..10]
  }
}

fn Model.compare_storeroom(self, officer: TestClient) {
  standing = Crate.all.filter(crate => not @boxes[Int(crate)].is_gone)
  listed = officer.get("/storerooms/cellar/boxes")
  expect column(listed, "items", "code") == standing.map(crate => "{crate.name}")
  expect column(listed, "items", "status") == standing.map(crate => @status(crate))

  mixed = standing.filter(crate => 0 < @kept(crate).size < @sights(crate).size)
  plan = officer.get("/storerooms/cellar/suggestions")
  expect column(plan, "items", "box") == mixed.map(crate => "{crate.name}")
  for index, crate in mixed {
    expect column(plan, "items.{index}.moves", "file") == @kept(crate).map(it => "{it.paper.name}")
  }
}

fn Model.compare_batch(self, officer: TestClient, lot: Lot, batch: ModelBatch) {
  (shown, certificate) =
    (officer.get("/batches/{lot.name}"), officer.get("/batches/{lot.name}/certificate"))
  expect shown.text_at("status") == @lot_status(batch)
  expect column(shown, "boxes", "status") == batch.crates.map(crate => @status(crate))
  missing = List.filled_by(
    shown.int_at("missing_approvals.size"),
    at => shown.json_at("missing_approvals.{at}"),
  )
  awaited = Post.all.filter(post => batch.crates.any(crate => @awaits(post, crate)))
  expect missing.sorted() == awaited.map(post => "{post.role}").sorted()
  expect column(officer.get("/batches/{lot.name}/files"), "items", "code")
    == batch.crates.flat_map(crate => @sights(crate).map(sight => "{sight.paper.name}"))

  expect certificate.status() == if batch.is_gone { 200 } else { 404 }
  listing = if batch.is_gone { certificate } else { shown }
  expect column(listing, "witnesses", "name") == @witnesses(batch).map(it => "{it.signer.name}")
  expect column(listing, "boxes", "code") == batch.crates.map(crate => "{crate.name}")
  expect column(listing, "boxes", "file_count")
    == batch.crates.map(crate => "{@sights(crate).size}")
}

fn Model.compare_batches(self, cast: Cast) {
  lots = Lot.all.filter(lot => @batches[Int(lot)] is not none).sorted_by(lot => lot.name)
  listed = cast.office.officer.get("/batches")
  expect column(listed, "items", "code") == lots.map(lot => "{lot.name}")
  if lots.is_empty() { return }

  for index, lot in lots {
    batch = @batches[Int(lot)] else panic("only the batches that were made are listed")
    expect listed.text_at("items.{index}.status") == @lot_status(batch)
    @compare_batch(cast.office.officer, lot, batch)
  }

  for signer in Signer.all.filter(signer => @posts[Int(signer)] is not :dismissed) {
    expect column(cast.signers[Int(signer)].get("/batches?awaiting=me"), "items", "code")
      == lots.filter(lot => @would_take(signer, lot)).map(lot => "{lot.name}")
  }
}

fn Model.compare_holds(self, officer: TestClient) {
  expect officer.get("/matters").text_at("items.0.title") == @lease_title.text
  for hold in @holds {
    covered = Paper.all.filter(paper => covers(hold.dispute, @abouts[Int(paper)], @lease_title))
    expect column(officer.get("/holds/{hold.id}/files"), "items", "code")
      == covered.map(paper => "{paper.name}").sorted()
  }
}

// At the end everyone tries to sign for each batch and box, which shows whether it can really go.
const last_steps: List<Step> = [
  :sign_lot(:wanda, :jan),
  :sign_lot_up_to(:wanda, :jan),
  :sign_lot_up_to(:wanda, :feb),
  :sign(:wanda, :left),
  :sign_up_to(:wanda, :left),
  :sign_up_to(:wanda, :right),
]

fn play(steps: List<Step>) {
  with_office(office => {
    signers = [office.finance, office.hr, office.counsel, office.witnesses[0], office.witnesses[1]]
    cast = Cast { office, carl: appointed(office.admin, "carl", `"counsel"`), signers }
    var model = Model {}
    office.add_contract("lease", model.lease_title.text)
    model.follow(cast, :end_lease(model.lease_end))
    for crate in Crate.all { office.pack(crate.name, []) }
    for paper in Paper.all {
      file = json.object()
        .put("code", paper.name)
        .put("box", model.places[Int(paper)].name)
        .put("description", json.decode<json.RawJson>(model.abouts[Int(paper)].described()))
      expect office.officer.post("/files", file.finish()).status() == 201
    }

    for step in steps + last_steps {
      model.follow(cast, step)
      for crate in Crate.all { model.compare_box(office.officer, crate) }
      model.compare_storeroom(office.officer)
      model.compare_batches(cast)
    }

    model.compare_holds(office.officer)
  })
}

type Steps = List<Step> where it.size <= 24

test "the server agrees with a plain model" (steps: Steps) with scenarios { play(steps) }

// The right-hand box comes of age on the next day, and can then join the batch too.
const batch_at_shredder: List<Step> = [:next_day, :make(:jan), :sign_lot_up_to(:walt, :jan)]

test "it agrees after a batch has its first witness" (steps: Steps) with scenarios {
  play(batch_at_shredder + steps)
}

// Each kind of change to a box, and what would undo it.
const upsets: List<(Step, Step)> = [
  (:move(:bills, :right), :move(:bills, :left)),
  (:move(:receipts, :left), :next_day),
  (:correct(:bills, :topic(:acme)), :correct(:bills, :topic(:globex))),
  (:correct(:payroll, :department(:finance)), :correct(:payroll, :department(:hr))),
  (:correct(:bills, :span(:in_2020)), :correct(:bills, :span(:in_2010))),
  (:correct(:rent, :on_lease(false)), :correct(:rent, :on_lease(true))),
  (:place(:on_globex), :release_oldest),
  (:place(:until_2010), :release_oldest),
  (:place(:from_2020), :release_oldest),
  (:place(:in_between), :release_oldest),
  (:end_lease(:running), :end_lease(:in_2012)),
  (:end_lease(:in_2021), :next_day),
  (:retitle(:with_globex), :retitle(:misspelled)),
  (:set_term(:one_year), :set_term(:seven_years)),
  (:set_term(:permanent), :set_term(:seven_years)),
  (:appoint(:fay, :counsel), :appoint(:fay, :for_finance)),
  (:appoint(:cora, :witness), :appoint(:cora, :counsel)),
  (:appoint(:walt, :dismissed), :appoint(:walt, :witness)),
  (:withdraw(:hal, :left), :sign(:hal, :left)),
  (:next_day, :crash),
]

// Random steps seldom get this far before they block the box.
test "it agrees when any two things happen between the witnesses" with scenarios {
  set_time_limit(5m)
  (first, second) = (upsets[each(0..upsets.size)], upsets[each(0..upsets.size)])
  play([:sign_up_to(:walt, :left), first.0, second.0, first.1, second.1])
}

const batch_upsets: List<(Step, Step)> = [
  (:move(:bills, :right), :sign(:cora, :left)),
  (:correct(:bills, :topic(:acme)), :correct(:bills, :topic(:globex))),
  (:place(:on_globex), :release_oldest),
  (:retitle(:with_globex), :retitle(:misspelled)),
  (:set_term(:one_year), :set_term(:seven_years)),
  (:appoint(:fay, :witness), :appoint(:fay, :for_finance)),
  (:appoint(:walt, :counsel), :appoint(:walt, :witness)),
  (:withdraw(:hal, :left), :sign(:hal, :left)),
  (:withdraw_from_lot(:cora, :jan), :sign_lot(:cora, :jan)),
  (:withdraw_from_lot(:walt, :jan), :sign_lot(:walt, :jan)),
  (:take_out(:jan, :right), :make(:feb)),
  (:take_out(:jan, :left), :sign(:walt, :left)),
  (:cancel(:jan), :make(:jan)),
  (:sign_lot(:fay, :jan), :sign_lot(:walt, :jan)),
  (:next_day, :crash),
]

test "it agrees when any two things happen between a batch's witnesses" with scenarios {
  set_time_limit(5m)
  (first, second) =
    (batch_upsets[each(0..batch_upsets.size)], batch_upsets[each(0..batch_upsets.size)])
  play(batch_at_shredder + [first.0, second.0, first.1, second.1])
}

// Here the lease's title is all that a hold on Globex can find the left-hand box by.
const titled_for_globex: List<Step> = [:correct(:bills, :topic(:acme)), :retitle(:with_globex)]

const title_steps: List<Step> = [
  :retitle(:with_globex),
  :retitle(:misspelled),
  :release_oldest,
  :sign_up_to(:wanda, :left),
  :sign_lot_up_to(:walt, :jan),
]

test "it agrees when a hold finds a signed box only by a title" with scenarios {
  set_time_limit(5m)
  signing: List<Step> = if each(false, true) {
    batch_at_shredder
  } else {
    [:sign_up_to(:walt, :left)]
  }

  var steps = titled_for_globex + signing + [:place(:on_globex)]
  for _ in 0..3 { steps.push(title_steps[each(0..title_steps.size)]) }
  play(steps)
}

// Each way to bring a file of the left-hand box under a hold on Globex, and what would undo it.
const ways_in: List<(Step, Step)> = [
  (:correct(:rent, :topic(:globex)), :correct(:rent, :topic(:acme))),
  (:retitle(:with_globex), :retitle(:misspelled)),
]

// And each thing that might hide that from the service.
const disguises: List<(Step, Step)> = ways_in + [
  (:move(:rent, :right), :move(:rent, :left)),
  (:correct(:rent, :on_lease(false)), :correct(:rent, :on_lease(true))),
  (:withdraw(:cora, :left), :sign(:cora, :left)),
  (:appoint(:cora, :dismissed), :appoint(:cora, :counsel)),
]

test "it agrees however two changes and their undoing fall around a hold" with scenarios {
  set_time_limit(5m)
  signing: List<Step> = if each(false, true) {
    batch_at_shredder
  } else {
    [:sign_up_to(:walt, :left)]
  }

  (first, second) = (ways_in[each(0..ways_in.size)], disguises[each(0..disguises.size)])
  var steps: List<Step> = [first.0, second.0, first.1, second.1]
  placed = each(0..=4)
  steps.insert(each(placed..=4), :release_oldest)
  steps.insert(placed, :place(:on_globex))
  play([:correct(:bills, :topic(:acme))] + signing + steps)
}
