// The stored data. This file has the tables, and each part has one job on them.
part state_contents
part state_signatures
part state_batches
part state_corrections
part state_releases
part state_mending
part state_rules
part state_conditions
part state_batch_conditions
part state_terms
part state_batch_terms
part state_proofs
part state_privacy

import time { Date }
import server/rules
import server/saved_state { Tx }
import server/store
import ./batch {
  Batch, BatchCertificate, BatchDossier, BatchedBox, FirstWitness, Seal, max_boxes_in_batch,
  max_files_in_batch,
}
import ./contents { Item }
import ./dossier { Certificate, Dossier, Signature }
import ./file { File, RecordsBox, max_files_in_box }
import ./hold { Hold, more_words_stay_in_scope }
import ./labels { Code, Title }
import ./matter { Matter }
import ./person { Person, Role, Stamp, administrator_rank }
import ./retention { Schedule, is_old_enough }
import ./retitling { Retitling }
import ./keywords { Keywords, a_text_mentions_itself, has_run, spellings }
import ./vocabulary { Vocabulary }

pub data BoxIndexes { storeroom: store.Index<Text>, batch: store.Index<Text> }

pub BoxIndexes is store.Indexes<Text, RecordsBox> {
  fn add_keys(edit self, _code: Text, box: RecordsBox) {
    @storeroom.add(box.storeroom)
    if box.batch is some(batch) { @batch.add(batch) }
  }
}

pub data FileIndexes { box: store.Index<Text>, matter: store.Index<Text> }

pub FileIndexes is store.Indexes<Text, File> {
  fn add_keys(edit self, _code: Text, file: File) {
    @box.add(file.box)
    if file.description.matter is some(matter) { @matter.add(matter) }
  }
}

// A row's key is its code, unless a comment says otherwise.
pub type State {
  pub people: store.Table<Text, Person> = store.Table(),  // by account id
  pub departments: store.Table<Text, Title> = store.Table(),
  pub schedules: store.Table<Text, Schedule> = store.Table(),
  pub matters: store.Table<Text, Matter> = store.Table(),
  pub boxes: store.Table<Text, RecordsBox, store.InMemory, BoxIndexes> = store.Table(),
  pub files: store.Table<Text, File, store.InMemory, FileIndexes> = store.Table(),
  holds: store.Table<Text, Hold> = store.Table(),  // by id, which says nothing of the dispute
  pub signed: store.Table<Text, Dossier> = store.Table(),  // by box, as it was last signed
  pub certificates: store.Table<Text, Certificate> = store.Table(),  // by box
  pub batches: store.Table<Text, Batch> = store.Table(),  // open or destroyed
  pub witnessed: store.Table<Text, FirstWitness> = store.Table(),  // by batch
  pub batch_certificates: store.Table<Text, BatchCertificate> = store.Table(),  // by batch
  is_mended: Bool = false,  // see state_mending.stet
}

pub State is store.Tables

pub const database = saved_state.Database<State>.new()

pub fn State.new() -> State { State {} }

pub fn State.role_of(self, user_id: Str) -> Role? { @people.get(user_id)?.role }

// A destroyed box leaves `boxes` for `certificates`. Its files stay on the register, and name it.
pub fn State.is_destroyed(self, box: Str) -> Bool { @certificates.has(box) }

pub fn State.file_count(self, box: Str) -> Int { @files.count_by(it => it.box, box) }

// Routes get this from `access.holds`, since not everyone may know what a hold is about.
pub fn State.all_holds(self) -> read store.Table<Text, Hold> { @holds }

pub fn State.add_hold(edit self, id: Str, take hold: Hold) { @holds.insert(id, hold) }
