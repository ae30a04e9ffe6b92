// The stored data, and the rules that every change to it has to pass.
part state_batches
part state_titles
part state_releases
part state_mending
part state_rules
part state_batch_rules
part state_terms
part state_batch_terms
part state_proofs
part state_privacy

import time { Date }
import server/rules
import server/saved_state { Tx }
import server/store
import ./batch {
  Batch, BatchCertificate, BatchDossier, BatchedBox, FirstWitness, Seal, max_boxes_in_batch,
  max_files_in_batch,
}
import ./contents { Item }
import ./dossier { Certificate, Dossier, Signature }
import ./file { File, RecordsBox, max_files_in_box }
import ./hold { Hold, more_words_stay_in_scope }
import ./labels { Code, Title }
import ./matter { Matter }
import ./person { Person, Role, Stamp, administrator_rank }
import ./retention { Schedule, is_old_enough }
import ./retitling { Retitling }
import ./keywords { Keywords, a_text_mentions_itself, has_run, spellings }
import ./vocabulary { Vocabulary }

pub data BoxIndexes { storeroom: store.Index<Text>, batch: store.Index<Text> }

pub BoxIndexes is store.Indexes<Text, RecordsBox> {
  fn add_keys(edit self, _code: Text, box: RecordsBox) {
    @storeroom.add(box.storeroom)
    if box.batch is some(batch) { @batch.add(batch) }
  }
}

pub data FileIndexes { box: store.Index<Text>, matter: store.Index<Text> }

pub FileIndexes is store.Indexes<Text, File> {
  fn add_keys(edit self, _code: Text, file: File) {
    @box.add(file.box)
    if file.description.matter is some(matter) { @matter.add(matter) }
  }
}

// A row's key is its code, unless a comment says otherwise.
pub type State {
  pub people: store.Table<Text, Person> = store.Table(),  // by account id
  pub departments: store.Table<Text, Title> = store.Table(),
  pub schedules: store.Table<Text, Schedule> = store.Table(),
  pub matters: store.Table<Text, Matter> = store.Table(),
  pub boxes: store.Table<Text, RecordsBox, store.InMemory, BoxIndexes> = store.Table(),
  pub files: store.Table<Text, File, store.InMemory, FileIndexes> = store.Table(),
  holds: store.Table<Text, Hold> = store.Table(),  // by id, which says nothing of the dispute
  pub signed: store.Table<Text, Dossier> = store.Table(),  // by box, as it was last signed
  pub certificates: store.Table<Text, Certificate> = store.Table(),  // by box
  pub batches: store.Table<Text, Batch> = store.Table(),  // open or destroyed
  pub witnessed: store.Table<Text, FirstWitness> = store.Table(),  // by batch
  pub batch_certificates: store.Table<Text, BatchCertificate> = store.Table(),  // by batch
  is_mended: Bool = false,  // see state_mending.stet
}

pub State is store.Tables

pub const database = saved_state.Database<State>.new()

pub fn State.new() -> State { State {} }

pub fn State.role_of(self, user_id: Str) -> Role? { @people.get(user_id)?.role }

// A destroyed box leaves `boxes` for `certificates`. Its files stay on the register, and name it.
pub fn State.is_destroyed(self, box: Str) -> Bool { @certificates.has(box) }

pub fn State.file_count(self, box: Str) -> Int { @files.count_by(it => it.box, box) }

// Routes get this from `access.holds`, since not everyone may know what a hold is about.
pub fn State.all_holds(self) -> read store.Table<Text, Hold> { @holds }

pub fn State.add_hold(edit self, id: Str, take hold: Hold) { @holds.insert(id, hold) }

// A file is also about its contract or case, so that a hold which names that catches the file.
pub fn State.keywords_of(self, file: File) -> Keywords {
  claim every run: Text {
    result.runs.has(run)
      == (file.keywords.runs.has(run)
        or (file.description.matter is some(code)
          and @matters.row(code) is some(matter)
          and matter.keywords.runs.has(run)))
  }

  if @matter_of(file) is some(matter) { matter.keywords_with(file) } else { file.keywords }
}

// Whether changing a file from `was` to `now` would take it out of a hold that's in force.
pub fn State.escapes(self, was: File, now: File) -> Bool {
  claim result == any id: Text {
    @holds.row(id) is some(hold)
      and hold.released is none
      and @is_in_scope(was, hold)
      and not @is_in_scope(now, hold)
  }

  (old_keywords, new_keywords) = (@keywords_of(was), @keywords_of(now))
  (before, after) = (Vocabulary(old_keywords), Vocabulary(new_keywords))
  @holds.all().values().any(hold => {
    hold.is_active()
      and hold.covers(was.description, before)
      and not hold.covers(now.description, after)
  })
}

// The files in a box, in the order of their codes. Nothing of this is cached, so it's never stale.
pub fn State.contents(self, box: Str) -> List<Item> fails nothing {
  claim @are_exactly_inside(result, box)
  claim every item in result { @is_true_to_register(item) }
  claim result.map(item => item.code) == @codes_in(box)
  claim every item in result {
    are_in_order(item.held_by) and are_in_order(item.released_from)
  }

  codes = @codes_in(box)
  var items = List<Item>()
  while items.size < codes.size {
    invariant items.size <= codes.size
    invariant every i in 0..items.size { items[i].code == codes[i] }
    invariant every item in items { @is_true_to_register(item) }
    invariant every item in items {
      are_in_order(item.held_by) and are_in_order(item.released_from)
    }

    items.append(@items(codes[items.size..].first_items(files_at_once)))
  }

  items
}

// The vocabulary of a full box can outgrow a request's memory, if it's full of punctuation. But
// each group of files takes a pass over the holds, so they shouldn't be small either.
const files_at_once = 250

fn State.items(self, codes: [Text]) -> List<Item> {
  claim result.size == codes.size and every i in 0..codes.size { result[i].code == codes[i] }
  claim every item in result { @is_true_to_register(item) }
  claim every item in result {
    are_in_order(item.held_by) and are_in_order(item.released_from)
  }

  holds = @holds_to_check(codes)
  prove every code in codes {
    @files.row(code) is some(file) and @has_holds_of(file, holds)
  }

  codes.map(code => @item(code, holds))
}

fn State.codes_in(self, box: Str) -> List<Text> { @files.all_with_key(it => it.box, box).keys() }

// Most holds' subjects are something that none of these files mentions. Setting those aside once,
// and not for each file, keeps a full box within a change's time limit when there are many holds.
fn State.holds_to_check(self, codes: [Text]) -> List<(Text, Hold)> {
  claim every entry in result {
    @holds.row(entry.0) is some(hold) and @stands_in_for(entry.1, hold, codes)
  }

  claim every id: Text {
    if @holds.row(id) is some(hold) and @reaches_any(hold, codes) {
      any entry in result { entry.0 == id }
    }
  }

  claim have_ids_in_order(result)

  mentioned = @mentioned_in(codes)
  vocabulary = Vocabulary(mentioned)
  var holds = List<(Text, Hold)>()
  for row in @holds.all() {
    invariant every id: Text {
      if @holds.row(id) is some(hold) and @reaches_any(hold, codes) {
        _rest.rows_left().has(id) or any entry in holds { entry.0 == id }
      }
    }

    invariant have_ids_in_order(holds)
    invariant every entry in holds {
      every id: Text {
        if _rest.rows_left().has(id) { entry.0 < id }
      }
    }

    narrowed = row.read(hold => hold.narrowed_to(vocabulary))
    if narrowed is some(hold) { holds.push((row.key(), hold)) }
  }

  holds
}

fn State.mentioned_in(self, codes: [Text]) -> Keywords {
  claim every code in codes { @is_among(code, result) }

  var mentioned = Keywords("")
  for done, code in codes {
    invariant every earlier in codes[..done] { @is_among(earlier, mentioned) }

    mentioned.add_all(@keywords_of(@file(code)))
  }

  mentioned
}

fn State.file(self, code: Str) -> File {
  @files.get(code) else panic("the index only has registered files")
}

fn State.item(self, code: Str, holds: [(Text, Hold)]) -> Item {
  claim result.code == code
  claim if have_ids_in_order(holds) {
    are_in_order(result.held_by) and are_in_order(result.released_from)
  }

  claim if @files.row(code) is some(file) and @has_holds_of(file, holds) {
    @is_true_to_register(result)
  }

  file = @file(code)
  about = file.description
  (held_by, released_from) = @covering(file, holds)
  Item {
    code,
    description: about,
    schedule: @schedules.get(about.schedule) else panic("a file's schedule is registered"),
    matter_ended_on: @matter_of(file)?.ended_on,
    held_by,
    released_from,
  }
}

// The ids of the holds that cover the file: those in force, and those that have been released.
fn State.covering(self, file: File, holds: [(Text, Hold)]) -> (List<Text>, List<Text>) {
  claim every id: Text {
    result.0.has(id) == any entry in holds {
      entry.0 == id and entry.1.released is none and @is_in_scope(file, entry.1)
    }
  }

  claim every id: Text {
    result.1.has(id) == any entry in holds {
      entry.0 == id and entry.1.released is not none and @is_in_scope(file, entry.1)
    }
  }

  claim if have_ids_in_order(holds) { are_in_order(result.0) and are_in_order(result.1) }

  if holds.is_empty() { return ([], []) }

  keywords = @keywords_of(file)
  vocabulary = Vocabulary(keywords)
  (
    ids_where(holds, hold => hold.is_active() and hold.covers(file.description, vocabulary)),
    ids_where(holds, hold => not hold.is_active() and hold.covers(file.description, vocabulary)),
  )
}

fn ids_where(holds: [(Text, Hold)], is_wanted: pure fn(Hold) -> Bool) -> List<Text> {
  claim every id: Text {
    result.has(id) == any entry in holds { entry.0 == id and is_wanted(entry.1) }
  }

  claim if have_ids_in_order(holds) { are_in_order(result) }

  holds.filter_map(((id, hold)) => if is_wanted(hold) { some(id) } else { none })
}

fn State.matter_of(self, file: File) -> Matter? {
  @matters.get(try file.description.matter) else panic("a file's matter is registered")
}

// A box as it is now, with the signatures that count: those given for exactly these contents, by
// people who still have the role that they signed in.
pub fn State.dossier(self, box: Str) -> Dossier fails nothing {
  claim @are_exactly_inside(result.contents, box) and result.contents == @contents(box)
  claim every item in result.contents { @is_true_to_register(item) }
  claim every signature in result.signatures {
    @people.row(signature.user_id)?.role == signature.role
      and @signed.row(box) is some(signed)
      and signed.contents == result.contents
      and signed.signatures.has(signature)
  }

  claim if @signed.row(box) is some(signed) and signed.contents == result.contents {
    every signature in signed.signatures {
      if @people.row(signature.user_id)?.role == signature.role { result.signatures.has(signature) }
    }
  }

  contents = @contents(box)
  Dossier { contents, signatures: still_in_role(@signatures_for(box, contents), @people) }
}

fn still_in_role(signatures: [Signature], people: store.Table<Text, Person>) -> List<Signature> {
  signatures.filter(signature => people.get(signature.user_id)?.role == signature.role)
}

fn State.signatures_for(self, box: Str, contents: List<Item>) -> List<Signature> {
  if @signed.get(box) is some(signed) and signed.contents == contents {
    signed.signatures
  } else {
    []
  }
}

// An approval ends the witness's signature on the box's batch, as it does on the box.
pub fn State.save_approval(edit self, box: Str, take dossier: Dossier) {
  @signed.put(box, dossier)
  @end_batch_witness(box, _ => true)
}

pub fn State.destroy(edit self, box: Str, take dossier: Dossier, destroyed_at: Moment) {
  RecordsBox { storeroom, batch } = @boxes.get(box) else panic("a box is only destroyed once")
  @certificates.insert(box, Certificate { storeroom, destroyed_at, dossier, batch })
  @boxes.remove(box)
  @signed.remove(box)
}

// Returns false if they haven't signed for the box.
pub fn State.withdraw(edit self, box: Str, user_id: Str) -> Bool {
  @end_box_signatures(box, signature => signature.user_id == user_id)
}

// Returns false if there were none to end. It also reaches those that don't count at the moment, so
// that they can't count again. The row stays even if that leaves no signatures, since a release
// finds a batch's witness by the files that its boxes were signed for.
fn State.end_box_signatures(edit self, box: Str, should_end: pure fn(Signature) -> Bool) -> Bool {
  var signed = @signed.get(box) else return false
  if not signed.signatures.any(signature => should_end(signature)) { return false }

  signed.signatures.retain(signature => not should_end(signature))
  @signed.put(box, signed)
  true
}

// The same for the witness of the box's batch, if it's in one.
fn State.end_batch_witness(edit self, box: Str, should_end: pure fn(Signature) -> Bool) {
  batch = @boxes.get(box)?.batch else return
  if @witnessed.get(batch) is some(first) and should_end(first.signature) {
    @witnessed.remove(batch)
  }
}

pub State is saved_state.Stored {
  keeps_members = true

  // A rule with a `proved require` is proved for every route, and checked at each change too.
  fn rules(before: State, after: State, edit tx: Tx) {
    kept_roles = tx.keeps_rule(
      "only the administrator gives and takes roles",
      roles_are_set_by_administrator(before, after, tx),
    )
    proved require kept_roles

    kept_keeper = tx.keeps_rule(
      "only the officer keeps the register",
      register_is_kept_by_officer(before, after, tx),
    )
    proved require kept_keeper

    kept_register =
      tx.keeps_rule("no file drops off the register", files_stay_registered(before, after))
    proved require kept_register

    kept_endings = tx.keeps_rule(
      "a matter's end isn't recorded before its day",
      endings_have_come(before, after, tx),
    )
    proved require kept_endings

    kept_holds = tx.keeps_rule(
      "only counsel places a hold, and it changes only by their releasing it",
      holds_are_managed_by_counsel(before, after, tx),
    )
    proved require kept_holds

    kept_held_files =
      tx.keeps_rule("no edit takes a file out of a hold", held_files_stay_held(before, after))
    proved require kept_held_files

    kept_matters = tx.keeps_rule(
      "a matter stays registered, and correcting its title changes no file's retention",
      titles_are_corrected_alone(before, after),
    )
    proved require kept_matters

    kept_held_matters = tx.keeps_rule(
      "no corrected title takes a file out of a hold",
      retitled_files_stay_held(before, after),
    )
    proved require kept_held_matters

    kept_signatures = tx.keeps_rule(
      "people sign only as themselves, and only for a box whose files may all go",
      signatures_are_sound(before, after, tx),
    )
    proved require kept_signatures

    kept_order =
      tx.keeps_rule("witnesses sign after the last approval", witnesses_sign_last(before, after))
    proved require kept_order

    kept_second_witness = tx.keeps_rule(
      "the second witness's signature is saved only on a certificate",
      second_witnesses_make_certificates(before, after),
    )
    proved require kept_second_witness

    kept_certificates = tx.keeps_rule(
      "a certificate is for exactly what was cleared and witnessed",
      certificates_are_earned(before, after, tx),
    )
    proved require kept_certificates

    kept_final = tx.keeps_rule("a destruction is final", destructions_are_final(before, after))
    proved require kept_final

    kept_references =
      tx.keeps_rule("all that a file names is registered", references_are_registered(before, after))
    proved require kept_references

    kept_one_batch =
      tx.keeps_rule("a box is in one open batch at most", boxes_keep_to_one_batch(before, after))
    proved require kept_one_batch

    kept_batch_closed =
      tx.keeps_rule("a box in a batch takes no more files", batches_take_no_files(before, after))
    proved require kept_batch_closed

    kept_cancelling = tx.keeps_rule(
      "a batch is never edited, and a cancelled one leaves nothing behind",
      cancelled_batches_leave_nothing(before, after),
    )
    proved require kept_cancelling

    kept_first_witness = tx.keeps_rule(
      "a first witness signs only as themselves, for exactly a cleared batch",
      first_witnesses_are_sound(before, after, tx),
    )
    proved require kept_first_witness

    kept_batch_order = tx.keeps_rule(
      "a box in a batch takes only approvals, which end the batch's witness",
      approvals_end_batch_witnesses(before, after),
    )
    proved require kept_batch_order

    kept_whole = tx.keeps_rule(
      "a batch is destroyed whole, as both witnesses signed for it",
      batches_are_destroyed_whole(before, after, tx),
    )
    proved require kept_whole

    // Splitting or matching text again would slow a change down, so these two are only proved.
    if not tx.skips_proof {
      proved require if before.is_true_to_text() { after.is_true_to_text() }
      proved require no_signature_outlasts_a_hold(before, after)
    }

    // A request may break this one, and gets 409.
    tx.guard_rule(
      "a box has at most 1,000 files",
      boxes_have_room(before, after),
      message: "a box holds at most 1,000 files",
    )
  }
}
