// Runs steps on the real server and on a plain model, which is written from SPEC.md and NOTES.md
// and calls none of the service's code. They have to agree on each reply, and then on every box.
import json
import server/scenarios { Reply, TestClient, kill, start, wait }
import ./scenes { Office, appointed, column, reviewed, with_office }

type Crate = left | right
type Paper = bills | payroll | rent | receipts
type Department = finance | hr
type Topic = acme | globex
type Signer = fay | hal | cora | walt | wanda

// A run begins on 2027-03-01, so a file from `in_2020` comes of age after a day, if it's kept for
// seven years. Dates are texts, which sort as the days do.
table Span | first: Str   | last: Str {
  in_2010  | "2010-01-01" | "2010-12-31"
  in_2020  | "2019-06-01" | "2020-03-01"
  in_2024  | "2024-01-01" | "2024-06-30"
}

// How long invoices are kept. Files on the lease are kept for six years from its end.
table Term    | years: Int? {
  one_year    | 1
  seven_years | 7
  permanent   | none
}

table LeaseEnd | day: Str? {
  running      | none
  in_2012      | "2012-01-01"
  in_2021      | "2021-03-02"
}

table Post    | role: Str {
  for_finance | `{"approver":"finance"}`
  for_hr      | `{"approver":"hr"}`
  counsel     | `"counsel"`
  witness     | `"witness"`
  dismissed   | ""
}

// A hold's scope. The dates are at the very edges of the files' spans.
table Dispute  | topic: Topic? | department: Department? | from: Str?   | to: Str? {
  on_globex    | :globex       | none                    | none         | none
  on_personnel | none          | :hr                     | none         | none
  until_2010   | none          | :finance                | none         | "2010-01-01"
  from_2020    | :acme         | none                    | "2020-03-01" | none
  in_between   | none          | none                    | "2011-01-01" | "2019-05-31"
}

data About { topic: Topic, department: Department, span: Span, is_on_lease: Bool = false }
type Correction = topic(Topic) | department(Department) | span(Span) | on_lease(Bool)

type Step =
  | move(Paper, Crate)
  | correct(Paper, Correction)
  | place(Dispute)
  | release_oldest
  | end_lease(LeaseEnd)
  | set_term(Term)
  | appoint(Signer, Post)
  | sign(Signer, Crate)
  | sign_up_to(Signer, Crate)  // everyone up to them in turn, so that short runs get far
  | withdraw(Signer, Crate)
  | next_day
  | crash

data ModelHold { id: Text, dispute: Dispute, is_released: Bool = false }

// What a signer sees of one file.
data Sight { paper: Paper, about: About, term: Term?, lease_end: LeaseEnd?, holds: List<ModelHold> }

data Signed { signer: Signer, post: Post, day: Text }
data ModelBox { signed_for: List<Sight> = [], signed: List<Signed> = [], is_gone: Bool = false }

// Each list is in the order of the cases that it's by.
data Model {
  places: List<Crate> = [:left, :left, :left, :right],
  abouts: List<About> = [
    About { topic: :globex, department: :finance, span: :in_2010 },
    About { topic: :acme, department: :hr, span: :in_2010 },
    About { topic: :acme, department: :finance, span: :in_2010, is_on_lease: true },
    About { topic: :acme, department: :finance, span: :in_2020 },
  ],
  boxes: List<ModelBox> = [ModelBox {}, ModelBox {}],
  posts: List<Post> = [:for_finance, :for_hr, :counsel, :witness, :witness],
  holds: List<ModelHold> = [],
  lease_end: LeaseEnd = :in_2012,
  term: Term = :seven_years,
  days_passed: Int = 0,
}

fn Model.today(self) -> Text { "2027-03-{(1 + @days_passed).zero_pad(2)}" }

fn covers(dispute: Dispute, about: About) -> Bool {
  (dispute.topic else about.topic) == about.topic
    and (dispute.department else about.department) == about.department
    and (dispute.from else "0000") <= about.span.last
    and about.span.first <= (dispute.to else "9999")
}

fn Model.sights(self, crate: Crate) -> List<Sight> {
  if @boxes[Int(crate)].is_gone { return @boxes[Int(crate)].signed_for }
  Paper.all
    .filter(paper => @places[Int(paper)] == crate)
    .sorted_by(paper => paper.name)
    .map(paper => {
      about = @abouts[Int(paper)]
      Sight {
        paper,
        about,
        term: if about.is_on_lease { none } else { some(@term) },
        lease_end: if about.is_on_lease { some(@lease_end) } else { none },
        holds: @holds.filter(hold => covers(hold.dispute, about)),
      }
    })
}

fn years_after(day: Str, years: Int) -> Text {
  "{(day[..4].to_int() else panic("that isn't a date")) + years}{day[4..]}"
}

// Each is in JSON.
fn Model.obstacles(self, sight: Sight) -> List<Text> {
  var found = List<Text>()
  ids = sight.holds.filter(hold => not hold.is_released).map(hold => hold.id)
  if not ids.is_empty() { found.push(json.object().put("held", ids).finish()) }

  last_paper = sight.about.span.last
  last_day = match sight.lease_end {
    some(end) => years_after(max(last_paper, end.day else return found + [`"awaiting_event"`]), 6)
    none => years_after(last_paper, sight.term?.years else return found + [`"permanent"`])
  }

  if @today() <= last_day {
    found.push(json.object().put("too_young", last_day).finish())
  }

  found
}

fn Model.kept(self, crate: Crate) -> List<Sight> {
  @sights(crate).filter(sight => not @obstacles(sight).is_empty())
}

// The signatures that count.
fn Model.signed(self, crate: Crate) -> List<Signed> {
  box = @boxes[Int(crate)]
  if box.is_gone { return box.signed }
  if box.signed_for != @sights(crate) { return [] }
  box.signed.filter(signed => @posts[Int(signed.signer)] == signed.post)
}

fn Model.awaits(self, post: Post, crate: Crate) -> Bool {
  owners = @sights(crate).map(sight => sight.about.department)
  @signed(crate).all(signed => signed.post != post) and match post {
    :for_finance => owners.has(:finance)
    :for_hr => owners.has(:hr)
    :counsel => true
    :witness | :dismissed => false
  }
}

fn Model.status(self, crate: Crate) -> Text {
  if @boxes[Int(crate)].is_gone { return "destroyed" }
  if @sights(crate).is_empty() { return "empty" }
  if not @kept(crate).is_empty() { return "blocked" }
  if Post.all.any(post => @awaits(post, crate)) { "awaiting_approval" } else { "cleared" }
}

// This and the next three return the code of the refusal, or else "ok".
fn Model.sign(edit self, signer: Signer, crate: Crate) -> Text {
  (post, status) = (@posts[Int(signer)], @status(crate))
  var signed = @signed(crate)
  if post is :dismissed { return "no_role" }
  if status is "destroyed" | "empty" | "blocked" { return status }
  if post is :witness {
    if status != "cleared" { return "not_cleared" }
    if signed.any(earlier => earlier.signer == signer) { return "already_signed" }
  } else {
    if signed.any(earlier => earlier.post == post) { return "already_signed" }
    if not @awaits(post, crate) { return "not_owner" }
    signed.retain(earlier => earlier.post is not :witness)
  }

  signed.push(Signed { signer, post, day: @today() })
  is_gone = signed.count(each_one => each_one.post is :witness) == 2
  @boxes[Int(crate)] = ModelBox { signed_for: @sights(crate), signed, is_gone }
  "ok"
}

fn Model.withdraw(edit self, signer: Signer, crate: Crate) -> Text {
  if @posts[Int(signer)] is :dismissed { return "no_role" }
  edit box = @boxes[Int(crate)]
  if box.is_gone { return "destroyed" }
  _ = box.signed.remove(box.signed.find_where(it => it.signer == signer) else return "not_found")
  "ok"
}

fn Model.move(edit self, paper: Paper, to: Crate) -> Text {
  if @boxes[Int(@places[Int(paper)])].is_gone or @boxes[Int(to)].is_gone { return "destroyed" }
  @places[Int(paper)] = to
  "ok"
}

fn Model.correct(edit self, paper: Paper, now: About) -> Text {
  if @boxes[Int(@places[Int(paper)])].is_gone { return "destroyed" }
  for hold in @holds {
    if hold.is_released { continue }
    if covers(hold.dispute, @abouts[Int(paper)]) and not covers(hold.dispute, now) { return "held" }
  }

  @abouts[Int(paper)] = now
  "ok"
}

fn About.corrected(self, correction: Correction) -> About {
  match correction {
    :topic(topic) => About { ..self, topic }
    :department(department) => About { ..self, department }
    :span(span) => About { ..self, span }
    :on_lease(is_on_lease) => About { ..self, is_on_lease }
  }
}

// The description, in JSON.
fn About.described(self) -> Text {
  subjects: List<Text> = [@topic.name]
  fields = json.object()
    .put("title", "Papers")
    .put("department", @department.name)
    .put("subjects", subjects)
    .put("first_date", @span.first)
    .put("last_date", @span.last)
  if not @is_on_lease { return fields.put("schedule", "invoices").finish() }
  fields.put("schedule", "contracts").put("matter", "lease").finish()
}

data ScopeBody is json.Json {
  subjects: List<Text>,
  departments: List<Text>,
  from: Text?,
  to: Text?,
}

fn hold_body(dispute: Dispute) -> Text {
  scope = ScopeBody {
    subjects: if dispute.topic is some(topic) { [topic.name] } else { [] },
    departments: if dispute.department is some(department) { [department.name] } else { [] },
    from: dispute.from,
    to: dispute.to,
  }

  json.object().put("title", "Lawsuit").put("scope", scope).finish()
}

// Carl places and releases the holds, since Cora's role may change.
data Cast { office: Office, carl: TestClient, signers: List<TestClient> }

fn outcome(reply: Reply) -> Text {
  if reply.status() < 300 { "ok" } else { reply.text_at("error") }
}

// Takes the step on the server and in the model.
fn Model.follow(edit self, cast: Cast, step: Step) {
  Office { admin, officer, .. } = cast.office
  match step {
    :move(paper, to) => expect outcome(cast.office.move([paper.name], to.name)) == @move(paper, to)
    :correct(paper, correction) => {
      now = @abouts[Int(paper)].corrected(correction)
      reply = officer.put("/files/{paper.name}/description", now.described())
      expect outcome(reply) == @correct(paper, now)
    }
    :place(dispute) => {
      id = cast.carl.post("/holds", hold_body(dispute)).text_at("id")
      @holds.push(ModelHold { id, dispute })
    }
    :release_oldest => if edit @holds.first_where(hold => not hold.is_released) is some(oldest) {
      expect cast.carl.post("/holds/{oldest.id}/release", "").status() == 200
      oldest.is_released = true
    }
    :end_lease(end) => {
      reply = match end.day {
        some(day) => officer.put("/matters/lease/end", json.object().put("ended_on", day).finish())
        none => officer.delete("/matters/lease/end")
      }

      expect reply.status() == 200
      @lease_end = end
    }
    :set_term(term) => {
      period = if term.years is some(years) { "\{\"years\":{years}}" } else { `"permanent"` }
      expect officer.patch("/schedules/invoices", `{"period":` + period + "}").status() == 200
      @term = term
    }
    :appoint(signer, post) => {
      path = "/people/{signer.name}"
      reply = if post is :dismissed {
        admin.delete(path)
      } else {
        admin.put(path, `{"role":` + post.role + "}")
      }

      expect outcome(reply) == "ok"
      @posts[Int(signer)] = post
    }
    :sign(signer, crate) => {
      // A destroyed box can't be looked at, so there's no fingerprint to send.
      seen = if @boxes[Int(crate)].is_gone {
        `{"fingerprint":""}`
      } else {
        reviewed(officer, crate.name)
      }

      action = if @posts[Int(signer)] is :witness { "witness" } else { "approve" }
      reply = cast.signers[Int(signer)].post("/boxes/{crate.name}/{action}", seen)
      expect outcome(reply) == @sign(signer, crate)
      if reply.status() == 200 { expect reply.text_at("status") == @status(crate) }
    }
    :sign_up_to(last, crate) => for signer in Signer.all[..=Int(last)] {
      @follow(cast, :sign(signer, crate))
    }
    :withdraw(signer, crate) => {
      reply = cast.signers[Int(signer)].delete("/boxes/{crate.name}/signature")
      expect outcome(reply) == @withdraw(signer, crate)
    }
    :next_day => {
      wait(24h)
      @days_passed += 1
    }
    :crash => {
      kill()
      start([])
    }
  }
}

fn Model.compare_box(self, officer: TestClient, crate: Crate) {
  (box, certificate) =
    (officer.get("/boxes/{crate.name}"), officer.get("/certificates/{crate.name}"))
  is_gone = @status(crate) == "destroyed"
  expect certificate.status() == if is_gone { 200 } else { 404 }
  expect box.text_at(if is_gone { "error" } else { "status" }) == @status(crate)

  listing = if is_gone { certificate } else { box }
  expect listing.text_at("storeroom") == "cellar"
  expect column(listing, "files", "code") == @sights(crate).map(sight => "{sight.paper.name}")
  for index, sight in @sights(crate) {
    expect listing.json_at("files.{index}.description") == sight.about.described()
    if is_gone { continue }
    expect box.json_at("files.{index}.obstacles") == "[{@obstacles(sight).join(",")}]"
    released = sight.holds.filter(hold => hold.is_released).map(hold => hold.id)
    expect box.json_at("files.{index}.released_from") == json.encode(released)
  }

  expect column(listing, "signatures", "name") == @signed(crate).map(it => "{it.signer.name}")
  for index, signed in @signed(crate) {
    expect listing.json_at("signatures.{index}.role") == signed.post.role
    expect listing.text_at("signatures.{index}.at").starts_with(signed.day)
  }

  if is_gone {
    expect @signed(crate).last()?.day == certificate.text_at("destroyed_at")[..10]
  }
}

fn Model.compare_storeroom(self, officer: TestClient) {
  standing = Crate.all.filter(crate => not @boxes[Int(crate)].is_gone)
  listed = officer.get("/storerooms/cellar/boxes")
  expect column(listed, "items", "code") == standing.map(crate => "{crate.name}")
  expect column(listed, "items", "status") == standing.map(crate => @status(crate))

  mixed = standing.filter(crate => 0 < @kept(crate).size < @sights(crate).size)
  plan = officer.get("/storerooms/cellar/suggestions")
  expect column(plan, "items", "box") == mixed.map(crate => "{crate.name}")
  for index, crate in mixed {
    expect column(plan, "items.{index}.moves", "file") == @kept(crate).map(it => "{it.paper.name}")
  }
}

fn Model.compare_holds(self, officer: TestClient) {
  for hold in @holds {
    covered = Paper.all.filter(paper => covers(hold.dispute, @abouts[Int(paper)]))
    expect column(officer.get("/holds/{hold.id}/files"), "items", "code")
      == covered.map(paper => "{paper.name}").sorted()
  }
}

// At the end everyone tries to sign for each box, which shows whether it can really go.
fn play(steps: List<Step>) {
  with_office(office => {
    signers = [office.finance, office.hr, office.counsel, office.witnesses[0], office.witnesses[1]]
    cast = Cast { office, carl: appointed(office.admin, "carl", `"counsel"`), signers }
    var model = Model {}
    office.add_contract("lease")
    model.follow(cast, :end_lease(model.lease_end))
    for crate in Crate.all { office.pack(crate.name, []) }
    for paper in Paper.all {
      file = json.object()
        .put("code", paper.name)
        .put("box", model.places[Int(paper)].name)
        .put("description", json.decode<json.RawJson>(model.abouts[Int(paper)].described()))
      expect office.officer.post("/files", file.finish()).status() == 201
    }

    for step in steps
        + [:sign(:wanda, :left), :sign_up_to(:wanda, :left), :sign_up_to(:wanda, :right)] {
      model.follow(cast, step)
      for crate in Crate.all { model.compare_box(office.officer, crate) }
      model.compare_storeroom(office.officer)
    }

    model.compare_holds(office.officer)
  })
}

type Steps = List<Step> where it.size <= 24

test "the server agrees with a plain model" (steps: Steps) with scenarios { play(steps) }

// Each kind of change to a box, and what would undo it.
const upsets: List<(Step, Step)> = [
  (:move(:bills, :right), :move(:bills, :left)),
  (:move(:receipts, :left), :next_day),
  (:correct(:bills, :topic(:acme)), :correct(:bills, :topic(:globex))),
  (:correct(:payroll, :department(:finance)), :correct(:payroll, :department(:hr))),
  (:correct(:bills, :span(:in_2020)), :correct(:bills, :span(:in_2010))),
  (:correct(:rent, :on_lease(false)), :correct(:rent, :on_lease(true))),
  (:place(:on_globex), :release_oldest),
  (:place(:until_2010), :release_oldest),
  (:place(:from_2020), :release_oldest),
  (:place(:in_between), :release_oldest),
  (:end_lease(:running), :end_lease(:in_2012)),
  (:end_lease(:in_2021), :next_day),
  (:set_term(:one_year), :set_term(:seven_years)),
  (:set_term(:permanent), :set_term(:seven_years)),
  (:appoint(:fay, :counsel), :appoint(:fay, :for_finance)),
  (:appoint(:cora, :witness), :appoint(:cora, :counsel)),
  (:appoint(:walt, :dismissed), :appoint(:walt, :witness)),
  (:withdraw(:hal, :left), :sign(:hal, :left)),
  (:next_day, :crash),
]

// Random steps seldom get this far before they block the box.
test "it agrees when any two things happen between the witnesses" with scenarios {
  set_time_limit(5m)
  (first, second) = (upsets[each(0..upsets.size)], upsets[each(0..upsets.size)])
  play([:sign_up_to(:walt, :left), first.0, second.0, first.1, second.1])
}
