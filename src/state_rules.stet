// The rules that every change has to pass, whichever route makes it.
part of state

pub State is saved_state.Stored {
  keeps_members = true

  // A rule with a `proved require` is proved for every route, and checked at each change too.
  fn rules(before: State, after: State, edit tx: Tx) {
    kept_roles = tx.keeps_rule(
      "only the administrator gives and takes roles",
      roles_are_set_by_administrator(before, after, tx),
    )
    proved require kept_roles

    kept_keeper = tx.keeps_rule(
      "only the officer keeps the register",
      register_is_kept_by_officer(before, after, tx),
    )
    proved require kept_keeper

    kept_register =
      tx.keeps_rule("no file drops off the register", files_stay_registered(before, after))
    proved require kept_register

    kept_endings = tx.keeps_rule(
      "a matter's end isn't recorded before its day",
      endings_have_come(before, after, tx),
    )
    proved require kept_endings

    kept_holds = tx.keeps_rule(
      "only counsel places a hold, and it changes only by their releasing it",
      holds_are_managed_by_counsel(before, after, tx),
    )
    proved require kept_holds

    kept_held_files =
      tx.keeps_rule("no edit takes a file out of a hold", held_files_stay_held(before, after))
    proved require kept_held_files

    kept_matters = tx.keeps_rule(
      "a matter stays registered, and correcting its title changes no file's retention",
      titles_are_corrected_alone(before, after),
    )
    proved require kept_matters

    kept_held_matters = tx.keeps_rule(
      "no corrected title takes a file out of a hold",
      retitled_files_stay_held(before, after),
    )
    proved require kept_held_matters

    kept_signatures = tx.keeps_rule(
      "people sign only as themselves, and only for a box whose files may all go",
      signatures_are_sound(before, after, tx),
    )
    proved require kept_signatures

    kept_order =
      tx.keeps_rule("witnesses sign after the last approval", witnesses_sign_last(before, after))
    proved require kept_order

    kept_second_witness = tx.keeps_rule(
      "the second witness's signature is saved only on a certificate",
      second_witnesses_make_certificates(before, after),
    )
    proved require kept_second_witness

    kept_certificates = tx.keeps_rule(
      "a certificate is for exactly what was cleared and witnessed",
      certificates_are_earned(before, after, tx),
    )
    proved require kept_certificates

    kept_final = tx.keeps_rule("a destruction is final", destructions_are_final(before, after))
    proved require kept_final

    kept_references =
      tx.keeps_rule("all that a file names is registered", references_are_registered(before, after))
    proved require kept_references

    kept_one_batch =
      tx.keeps_rule("a box is in one open batch at most", boxes_keep_to_one_batch(before, after))
    proved require kept_one_batch

    kept_batch_closed =
      tx.keeps_rule("a box in a batch takes no more files", batches_take_no_files(before, after))
    proved require kept_batch_closed

    kept_cancelling = tx.keeps_rule(
      "a batch is never edited, and a cancelled one leaves nothing behind",
      cancelled_batches_leave_nothing(before, after),
    )
    proved require kept_cancelling

    kept_first_witness = tx.keeps_rule(
      "a first witness signs only as themselves, for exactly a cleared batch",
      first_witnesses_are_sound(before, after, tx),
    )
    proved require kept_first_witness

    kept_batch_order = tx.keeps_rule(
      "a box in a batch takes only approvals, which end the batch's witness",
      approvals_end_batch_witnesses(before, after),
    )
    proved require kept_batch_order

    kept_whole = tx.keeps_rule(
      "a batch is destroyed whole, as both witnesses signed for it",
      batches_are_destroyed_whole(before, after, tx),
    )
    proved require kept_whole

    // Splitting or matching text again would slow a change down, so these two are only proved.
    if not tx.skips_proof {
      proved require if before.is_true_to_text() { after.is_true_to_text() }
      proved require no_signature_outlasts_a_hold(before, after)
    }

    // A request may break this one, and gets 409.
    tx.guard_rule(
      "a box has at most 1,000 files",
      boxes_have_room(before, after),
      message: "a box holds at most 1,000 files",
    )
  }
}
