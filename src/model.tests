// Runs generated steps on the real server and on a plain model, which is written from SPEC.md and
// NOTES.md and calls none of the service's code. After each step they have to agree on every box.
import server/scenarios { kill, start }
import ./file { Description }
import ./hold { Scope }
import ./samples { about, expired, on_contract, young }
import ./scenes { Office, sign, with_office }

type Crate = left | right
type Paper = globex_bills | payroll | lease | recent_bills
type Dispute = on_globex | on_personnel
type Signer = finance | hr | counsel | walt | wanda

type Step =
  | move(Paper, Crate)
  | place(Dispute)
  | release_oldest
  | set_lease_ended(Bool)
  | sign(Signer, Crate)
  | sign_up_to(Signer, Crate)  // everyone up to them in turn, so that short runs get far
  | withdraw(Signer, Crate)
  | crash

type Steps = List<Step> where it.size <= 16

data ModelHold { id: Text, dispute: Dispute, is_released: Bool = false }

// What a signer sees.
data Sight { papers: List<Paper> = [], holds: List<ModelHold> = [], is_waiting: Bool = false }

data ModelBox { signed_for: Sight = Sight {}, signers: List<Signer> = [], is_gone: Bool = false }

data Model {
  places: List<Crate> = [:left, :left, :right, :right],  // by Paper
  boxes: List<ModelBox> = [ModelBox {}, ModelBox {}],    // by Crate
  holds: List<ModelHold> = [],
  has_lease_ended: Bool = true,
}

fn Model.sight(self, crate: Crate) -> Sight {
  papers = Paper.all.filter(paper => @places[Int(paper)] == crate)
  holds = @holds.filter(
    hold => papers.has(if hold.dispute is :on_globex { :globex_bills } else { :payroll })
  )
  Sight { papers, holds, is_waiting: papers.has(:lease) and not @has_lease_ended }
}

fn Model.signers(self, crate: Crate) -> List<Signer> {
  box = @boxes[Int(crate)]
  if box.signed_for == @sight(crate) { box.signers } else { [] }
}

fn Model.awaits(self, signer: Signer, crate: Crate) -> Bool {
  papers = @sight(crate).papers
  not @signers(crate).has(signer) and match signer {
    :finance => papers.any(paper => paper != :payroll)
    :hr => papers.has(:payroll)
    :counsel => true
    :walt | :wanda => false
  }
}

fn Model.status(self, crate: Crate) -> Text {
  Sight { papers, holds, is_waiting } = @sight(crate)
  if @boxes[Int(crate)].is_gone { return "destroyed" }
  if papers.is_empty() { return "empty" }
  if is_waiting or papers.has(:recent_bills) or holds.any(hold => not hold.is_released) {
    return "blocked"
  }

  if Signer.all.any(signer => @awaits(signer, crate)) { "awaiting_approval" } else { "cleared" }
}

fn Model.sign(edit self, office: Office, signer: Signer, crate: Crate) {
  is_witness = signer is :walt | :wanda
  (client, action) = (client_of(office, signer), if is_witness { "witness" } else { "approve" })

  // A destroyed box can't be looked at, so there's no fingerprint to send.
  if @boxes[Int(crate)].is_gone {
    expect client.post("/boxes/{crate.name}/{action}", `{"fingerprint":""}`).status() == 410
    return
  }

  _ = sign(client, action, crate.name)

  var signers = @signers(crate)
  if is_witness {
    if @status(crate) != "cleared" or signers.has(signer) { return }
  } else {
    if @status(crate) != "awaiting_approval" or not @awaits(signer, crate) { return }
    signers.retain(earlier => earlier is not :walt | :wanda)
  }

  signers.push(signer)
  is_gone = signers.has(:walt) and signers.has(:wanda)
  @boxes[Int(crate)] = ModelBox { signed_for: @sight(crate), signers, is_gone }
}

fn client_of(office: Office, signer: Signer) -> scenarios.TestClient {
  match signer {
    :finance => office.finance
    :hr => office.hr
    :counsel => office.counsel
    :walt => office.witnesses[0]
    :wanda => office.witnesses[1]
  }
}

// Takes the step on the server and in the model.
fn Model.follow(edit self, office: Office, step: Step) {
  match step {
    :move(paper, to) => {
      _ = office.move([paper.name], to.name)
      from = @places[Int(paper)]
      if not @boxes[Int(from)].is_gone and not @boxes[Int(to)].is_gone { @places[Int(paper)] = to }
    }
    :place(dispute) => {
      scope = if dispute is :on_globex {
        Scope { subjects: ["globex"] }
      } else {
        Scope { departments: ["hr"] }
      }

      @holds.push(ModelHold { id: office.place_hold(scope), dispute })
    }
    :release_oldest => if edit @holds.first_where(hold => not hold.is_released) is some(oldest) {
      _ = office.release(oldest.id)
      oldest.is_released = true
    }
    :set_lease_ended(has_ended) => {
      _ = if has_ended {
        office.officer.put("/matters/lease/end", `{"ended_on":"2012-01-01"}`)
      } else {
        office.officer.delete("/matters/lease/end")
      }

      @has_lease_ended = has_ended
    }
    :sign(signer, crate) => @sign(office, signer, crate)
    :sign_up_to(last, crate) => for signer in Signer.all[..=Int(last)] {
      @sign(office, signer, crate)
    }
    :withdraw(signer, crate) => {
      _ = client_of(office, signer).delete("/boxes/{crate.name}/signature")
      @boxes[Int(crate)].signers.retain(other => other != signer)
    }
    :crash => {
      kill()
      start([])
    }
  }
}

fn Model.compare(self, office: Office, crate: Crate) {
  (box, certificate) =
    (office.officer.get("/boxes/{crate.name}"), office.officer.get("/certificates/{crate.name}"))
  is_gone = @status(crate) == "destroyed"
  expect certificate.status() == if is_gone { 200 } else { 404 }
  expect box.text_at(if is_gone { "error" } else { "status" }) == @status(crate)

  listing = if is_gone { certificate } else { box }
  codes =
    List.filled_by(listing.int_at("files.size"), index => listing.text_at("files.{index}.code"))
  expect codes == @sight(crate).papers.map(paper => "{paper.name}").sorted()
}

test "the server agrees with a plain model" (steps: Steps) with scenarios {
  with_office(office => {
    office.add_contract("lease")
    for crate in Crate.all { office.pack(crate.name, []) }
    var model = Model {}
    for paper in Paper.all {
      description = match paper {
        :globex_bills => about("Globex")
        :payroll => Description { ..expired(), department: "hr" }
        :lease => on_contract("lease")
        :recent_bills => young()
      }

      expect office.add_file(paper.name, model.places[Int(paper)].name, description).status() == 201
    }

    model.follow(office, :set_lease_ended(true))
    for step in steps {
      model.follow(office, step)
      for crate in Crate.all { model.compare(office, crate) }
    }
  })
}
