// Earlier versions of the service kept the signatures from before a hold after its release. The
// first start on their data ends those that it still shows to be such.
part of state

// It mustn't run again, since it can't tell a file that a hold covered while it was in force from
// one that was corrected into it afterward.
pub fn mend_once() {
  if database.state().is_mended { return }

  database.change(rules.no_caller(), (state, tx) => {
    tx.allow_when_full()
    state.mend()
    state.is_mended = true
  })
}

fn State.mend(edit self) {
  claim identical(self, State { ..old self, signed: @signed, witnessed: @witnessed })
  claim gains_no_signature(self, old self) and gains_no_witness(self, old self)

  for (box, released_at) in @unseen_releases() { @end_signatures_through(box, released_at) }
}

spec fn gains_no_signature(after: State, before: State) -> Bool {
  every box: Text {
    if after.signed.row(box) is some(now) {
      before.signed.row(box) is some(was)
        and now.contents == was.contents
        and every signature in now.signatures { was.signatures.has(signature) }
    }
  }
}

// Each box that was signed for without seeing a release of one of its files, and when the last such
// release was.
fn State.unseen_releases(self) -> List<(Text, Moment)> {
  releases = @releases_by_file()
  @signed.all().keys().filter_map(box => {
    unseen = (try @signed.get(box)).contents.flat_map(item => {
      releases[item.code].keys().filter(id => not item.released_from.has(id))
    })

    (box, try unseen.map(id => @released_at(id)).max())
  })
}

// The released holds that match each file that's been signed for, either as it's described now or
// as any box was signed for with it.
fn State.releases_by_file(self) -> Map<Text, Set<Text>> {
  holds = @holds.all().to_list()
  var releases = Map<Text, Set<Text>>()
  for row in @signed.all() {
    for item in row.value().contents {
      edit ids = releases.get_or_insert(item.code, Set())
      ids.extend(item.released_from)
      file = @file(item.code)
      if file.description != item.description {
        ids.extend(@covering(File(file.box, item.description), holds).1)
      }
    }
  }

  for codes in releases.keys().chunks(files_at_once) {
    for item in @items(codes) { releases[item.code].extend(item.released_from) }
  }

  releases
}

fn State.released_at(self, hold_id: Str) -> Moment {
  @holds.get(hold_id)?.released?.at else panic("a release is never undone")
}

fn State.end_signatures_through(edit self, box: Str, at: Moment) {
  @end_batch_witness(box, witness => witness.stamp.at <= at)
  if not @end_box_signatures(box, signature => signature.stamp.at <= at) { return }

  // As at a release, nothing stays of a box whose signatures were all from before it.
  if @signed.get(box) is some(signed) and signed.signatures.is_empty() { @signed.remove(box) }
}
