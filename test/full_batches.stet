// Takes full batches through the built server, and checks where each one stops. The same with the
// largest files is in slow/largest_batch.stet.
import exec
import web
import ./built { hurried, start }
import ./records {
  Description, add_box, add_file, box_codes, make_batch, open_register, place, review, sign,
}
import ./replies { Listed, Page, ShownBatch }

fn box_code(storeroom: Str, number: Int) -> Text { "{storeroom}-{number.zero_pad(3)}" }

fn stock(officer: web.Client, storeroom: Str, file_counts: List<Int>) {
  for number, file_count in file_counts {
    box = box_code(storeroom, number)
    add_box(officer, box, storeroom)
    for index in 0..file_count {
      add_file(officer, "{box}-{index}", box, Description {
        title: "Paid invoices, part {index}",
        subjects: List.filled_by(3, at => "Supplier {index + at}"),
      })
    }
  }
}

fn make(officer: web.Client, batch: Str, storeroom: Str) -> List<Text> {
  box_codes(make_batch<ShownBatch>(officer, batch, storeroom))
}

fn count_files(client: web.Client, batch: Str) -> Int {
  var count = 0, from = ""
  loop {
    page = client.get_json<Page<Listed>>("/batches/{batch}/files?limit=200&from={from}")
    count += page.items.size
    from = page.next else return count
  }
}

// The first batch should take `taken` boxes and 10,000 files, and a second the rest.
fn clear(
  officer: web.Client,
  signers: [(web.Client, Text)],
  storeroom: Str,
  taken: Int,
  total: Int,
) {
  codes = List.filled_by(total, number => box_code(storeroom, number))
  if make(officer, storeroom, storeroom) != codes[..taken]
      or make(officer, "{storeroom}-rest", storeroom) != codes[taken..] {
    panic("a batch took the wrong boxes")
  }

  if count_files(officer, storeroom) != 10_000 { panic("a batch lists the wrong files") }
  for (client, action) in signers {
    awaiting = client.get_json<Page<Listed>>("/batches?awaiting=me").items
    if not awaiting.any(batch => batch.code == storeroom) {
      panic("a batch doesn't await a signer")
    }

    sign(client, action, "/batches/{storeroom}")
  }

  certificate = officer.get_json<ShownBatch>("/batches/{storeroom}/certificate")
  if box_codes(certificate) != codes[..taken]
      or review(officer, "/batches/{storeroom}").status != "destroyed" {
    panic("a batch wasn't destroyed whole")
  }
}

fn main() {
  server = start()
  office = open_register()
  (officer, counsel) = (hurried(office.officer), hurried(office.counsel))
  for number in 0..10 {
    _ = place(counsel, List.filled_by(100, at => "Supplier {number + at} Holdings"))
  }

  signers = office.signers().map(((client, action)) => (hurried(client), action))
  stock(officer, "cellar", List.filled(501, 20))
  clear(officer, signers, "cellar", taken: 500, total: 501)
  stock(officer, "attic", List.filled(11, 1_000))
  clear(officer, signers, "attic", taken: 10, total: 11)

  // Here only the number of boxes stops the batch.
  stock(officer, "shed", List.filled(501, 1))
  if make(officer, "shed", "shed").size != 500 { panic("a batch took the wrong boxes") }

  // The last box would fit, but the batch has stopped at the one before.
  stock(officer, "loft", List.filled(9, 1_000) + [999, 2, 1])
  if make(officer, "loft", "loft").size != 10 { panic("a batch took the wrong boxes") }
  _ = exec.stop(server, :kill, 0s)
}
