// The terms that claims about batches use. Most say exactly what a loop over a batch's boxes does
// to the tables, which is what the proofs of `State.rules` go by.
part of state

spec fn State.is_in(self, box: Str, batch: Str) -> Bool {
  @boxes.row(box) is some(row) and row.batch is some(code) and code == batch
}

spec fn State.is_free_in(self, box: Str, storeroom: Str) -> Bool {
  @boxes.row(box) is some(row) and row.storeroom == storeroom and row.batch is none
}

spec fn has_box(boxes: [BatchedBox], code: Text) -> Bool {
  any box in boxes { box.code == code }
}

spec fn State.has_dossiers(self, boxes: [BatchedBox]) -> Bool {
  every box in boxes {
    @dossier(box.code) returns _ and identical(@dossier(box.code), box.dossier)
  }
}

spec fn is_rebatched(after: State, before: State, box: Text, batch: Code?) -> Bool {
  before.certificates.row(box) is none
    and before.boxes.row(box) is some(was)
    and after.boxes.row(box) is some(now)
    and now.storeroom == was.storeroom
    and now.batch == batch
}

spec fn only_lacks_signatures(after: State, before: State) -> Bool {
  every box: Text {
    identical(after.signed.row(box), before.signed.row(box))
      or (before.signed.row(box) is some(was)
        and after.signed.row(box) is some(now)
        and now.contents == was.contents
        and every signature in now.signatures { was.signatures.has(signature) })
  }
}

spec fn gains_no_witness(after: State, before: State) -> Bool {
  every batch: Text {
    after.witnessed.row(batch) is none
      or identical(after.witnessed.row(batch), before.witnessed.row(batch))
  }
}

spec fn only_gains_approval(after: State, before: State, approval: Signature, today: Date) -> Bool {
  gains_no_witness(after, before) and every box: Text {
    identical(after.signed.row(box), before.signed.row(box))
      or (after.signed.row(box) is some(now)
        and before.dossier(box) returns _
        and before.dossier(box).may_all_go(today)
        and now.contents == before.dossier(box).contents
        and (every signature in now.signatures {
          signature == approval
            or (signature.role is not :witness and before.dossier(box).signatures.has(signature))
        })
        and if before.boxes.row(box)?.batch is some(batch) { after.witnessed.row(batch) is none })
  }
}

spec fn only_destroys(
  after: State,
  before: State,
  boxes: [BatchedBox],
  witnesses: [Signature],
  at: Moment,
) -> Bool {
  identical(after, State {
    ..before,
    boxes: after.boxes,
    signed: after.signed,
    certificates: after.certificates,
  })
    and (every box in boxes {
      before.boxes.row(box.code) is some(row)
        and before.certificates.row(box.code) is none
        and after.boxes.row(box.code) is none
        and after.signed.row(box.code) is none
        and after.certificates.row(box.code) is some(certificate)
        and certificate.storeroom == row.storeroom
        and certificate.batch == row.batch
        and certificate.destroyed_at == at
        and certificate.dossier.contents == box.dossier.contents
        and certificate.dossier.signatures == box.dossier.signatures + witnesses
    })
    and every code: Text {
      has_box(boxes, code)
        or (identical(after.boxes.row(code), before.boxes.row(code))
          and identical(after.signed.row(code), before.signed.row(code))
          and identical(after.certificates.row(code), before.certificates.row(code)))
    }
}
