// What follows from the claims on State, in the terms of NOTES.md's rules.
part of state

pub proof fn a_box_is_blocked_just_when_a_file_must_stay(state: State, box: Str, today: Date) {
  claim if state.dossier(box) returns dossier {
    if dossier.status(today) returns status {
      (status is not :blocked) == state.may_be_destroyed(box, today)
    }
  }
}

// `State.rules` proves that every change keeps this true.
pub proof fn a_new_store_is_true_to_text() { claim State {}.is_true_to_text() }

// Matching goes by what the officer and counsel wrote, though the code only reads saved keywords.
pub proof fn holds_go_by_the_text(state: State, code: Text, file: File, hold_id: Text, hold: Hold) {
  require state.is_true_to_text() and state.keywords_of(file) returns _
  require identical(state.files.row(code), some(file))
    and identical(state.holds.row(hold_id), some(hold))

  spec words = state.keywords_of(file)
  claim every run: Text { words.runs.has(run) == state.is_written_of(file, run) }
  claim state.is_in_scope(file, hold)
    == (hold.scope.shares_a_day_with(file.description)
      and hold.scope.takes_in(file.description.department)
      and (hold.scope.subjects.size == 0 or any subject in hold.scope.subjects {
        any spelling in spellings(subject) { words.mentions(spelling) }
      }))
}

// However text is split, a box can't go while a hold names one of its files in the file's own
// words.
pub proof fn a_hold_stops_the_file_that_it_quotes(
  state: State,
  code: Text,
  file: File,
  hold_id: Text,
  hold: Hold,
  quoted: Text,
  today: Date,
) {
  require state.is_true_to_text() and state.keywords_of(file) returns _
  require identical(state.files.row(code), some(file))
    and identical(state.holds.row(hold_id), some(hold))

  spec about = file.description

  require hold.released is none
    and hold.scope.shares_a_day_with(about)
    and hold.scope.takes_in(about.department)
  require any subject in hold.scope.subjects { subject == quoted }
  require about.title == quoted
    or (any subject in about.subjects { subject == quoted })
    or (about.matter is some(matter)
      and (matter == quoted or state.matters.row(matter)?.title == quoted))
  require Keywords(quoted) returns _

  claim not state.may_be_destroyed(file.box, today)

  a_text_mentions_itself(state.keywords_of(file), quoted)
}

// The route calls `description_frees_file` too, so only this would notice a mistake in it.
pub proof fn an_allowed_edit_keeps_every_hold(state: State, was: File, now: File, hold_id: Text) {
  require state.keywords_of(was) returns _ and state.keywords_of(now) returns _
  require was.is_described_as(now) or not state.description_frees_file(was, now)
  claim if state.holds.row(hold_id) is some(hold)
      and hold.released is none
      and state.is_in_scope(was, hold) {
    state.is_in_scope(now, hold)
  }

  if was.is_described_as(now) and state.holds.row(hold_id) is some(hold) {
    more_words_stay_in_scope(hold, state.keywords_of(was), state.keywords_of(now))
  }
}

// As with `description_frees_file`, only this would notice a mistake in `title_frees_file`.
pub proof fn an_allowed_title_keeps_every_hold(
  before: State,
  after: State,
  matter: Text,
  retitling: Retitling,
  code: Text,
  file: File,
  hold_id: Text,
) {
  require identical(before.matters.row(matter), some(retitling.was))
    and identical(after.matters.row(matter), some(retitling.now))
  require identical(before.files.row(code), some(file)) and before.is_on_matter(code, matter)
  require before.keywords_of(file) returns _ and after.keywords_of(file) returns _
  require retitling.now.is_titled_as(retitling.was)
    or not before.title_frees_file(matter, retitling)
  claim if before.holds.row(hold_id) is some(hold) and before.is_held_by(file, hold_id) {
    after.is_in_scope(file, hold)
  }

  if retitling.now.is_titled_as(retitling.was) and before.holds.row(hold_id) is some(hold) {
    more_words_stay_in_scope(hold, before.keywords_of(file), after.keywords_of(file))
  }
}

// A signature counts only if what was signed names each released hold on the box. That goes too for
// one that was given under an earlier rule of matching.
pub proof fn signers_saw_each_release(state: State, box: Str, code: Text, hold_id: Text) {
  require state.files.row(code) is some(file)
    and file.box == box
    and state.is_released_from(file, hold_id)

  claim if state.dossier(box) returns dossier {
    if dossier.signatures.size > 0 {
      state.signed.row(box) is some(signed)
        and any item in signed.contents { item.released_from.has(hold_id) }
    }
  }
}

// A signature that was given before a hold's release doesn't count after it, if the hold covers any
// file in the box. Anything else may have happened between `then` and `now`, and the hold may have
// been placed before the signature or since.
//
// `no_signature_outlasts_a_hold` only reaches the files that a hold covers as this version of the
// service releases it. This adds those that come to match it afterward, through a corrected title
// or a new rule of matching, and the holds that earlier versions released. Such a signature may
// still be saved, so this says only that it doesn't count while the hold matches.
pub proof fn a_release_needs_fresh_signatures(
  then: State,
  now: State,
  box: Str,
  code: Text,
  hold_id: Text,
) {
  require then.holds.row(hold_id)?.released is none
  require now.files.row(code) is some(file)
    and file.box == box
    and now.is_released_from(file, hold_id)

  claim if then.contents(box) returns seen {
    if now.dossier(box) returns dossier {
      if now.signed.row(box)?.contents == seen { dossier.signatures.size == 0 }
    }
  }

  signers_saw_each_release(now, box, code, hold_id)
}

// Whatever has happened since its approvals, no witness is asked to sign for a batch that has a
// file which must be kept.
pub proof fn a_batch_that_awaits_a_witness_may_all_go(
  state: State,
  batch: Str,
  box: Text,
  user_id: Str,
  today: Date,
) {
  require state.is_in(box, batch)
  claim if state.batch_dossier(batch, today) returns dossier {
    if dossier.refusal(user_id, :witness) returns refusal {
      if refusal is none { state.may_be_destroyed(box, today) }
    }
  }

  prove if state.dossier(box) returns own {
    if own.may_all_go(today) { state.may_be_destroyed(box, today) }
  }
}
