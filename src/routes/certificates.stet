// The permanent record of what was destroyed. No route changes or removes a certificate.
import error
import json { Json }
import time { Date }
import server/http { Request, SignedIn }
import server/verbs { Verbs }
import ../access
import ../file { Description }
import ../labels { Code }
import ../retention { Retention, Schedule }
import ../state { database }
import ./boxes { SignatureView }
import ./paging { Page, Wanted }

pub fn add_routes(edit router: http.Router<Text>) {
  router.read("GET /certificates", list)
  router.read("GET /certificates/:box", show)
  router.read("GET /batches/:code/certificate", show_for_batch)
}

data Summary is Json { box: Text, destroyed_at: Moment, file_count: Int }

data DestroyedFile {
  code: Text,
  description: Description,
  schedule: Schedule,
  matter_ended_on: Date?,
  retention: Retention,
}

data CertificateView is Json {
  box: Text,
  storeroom: Text,
  batch: Code?,
  destroyed_at: Moment,
  signatures: List<SignatureView>,
  files: List<DestroyedFile>,
}

data DestroyedBox { code: Text, file_count: Int }

data BatchCertificateView is Json {
  batch: Text,
  storeroom: Text,
  destroyed_at: Moment,
  witnesses: List<SignatureView>,
  boxes: List<DestroyedBox>,
}

fn list(caller: SignedIn<Text>, request: Request, wanted: Wanted) -> Page<Summary> {
  database.read(request, state => {
    access.permit(state, caller.id, :see_records)
    page = state.certificates.all().page(wanted.from, wanted.limit, (box, certificate) => Summary {
      box,
      destroyed_at: certificate.destroyed_at,
      file_count: certificate.dossier.contents.size,
    })

    paging.reply(page)
  })
}

fn show(caller: SignedIn<Text>, request: Request, box: Code) -> CertificateView {
  database.read(request, state => {
    access.permit(state, caller.id, :see_records)
    certificate = error.found(state.certificates.get(box))
    CertificateView {
      box,
      storeroom: certificate.storeroom,
      batch: certificate.batch,
      destroyed_at: certificate.destroyed_at,
      signatures: certificate.dossier.signatures.map(SignatureView.new),
      files: certificate.dossier.contents.map(item => DestroyedFile {
        code: item.code,
        description: item.description,
        schedule: item.schedule,
        matter_ended_on: item.matter_ended_on,
        retention: item.retention(),
      }),
    }
  })
}

fn show_for_batch(caller: SignedIn<Text>, request: Request, code: Code) -> BatchCertificateView {
  database.read(request, state => {
    access.permit(state, caller.id, :see_records)
    batch = error.found(state.batches.get(code))
    certificate = error.found(state.batch_certificates.get(code))
    BatchCertificateView {
      batch: code,
      storeroom: batch.storeroom,
      destroyed_at: certificate.destroyed_at,
      witnesses: certificate.witnesses.map(SignatureView.new),
      boxes: certificate.boxes.map(box => DestroyedBox {
        code: box,
        file_count: state.certified(box).contents.size,
      }),
    }
  })
}
