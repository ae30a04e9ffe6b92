stet 55 sha384:26ddffcae810c9e652173bd82c143449b901fbec22662ef3d37be99e9c436ea6b13803723d2f2c6d0cbd96cded67af8a

// All that this program may access. If its code needs more, stet check says what to add.
limits src/main.stet
  may listen on ($HOST or 127.0.0.1):($PORT or 8080)
  may read $BACKUP_SENT
  // `including` lets an operator link a subfolder to another disk, which they name in MORE_DATA.
  may edit ($DATA or data) including $MORE_DATA
  nobody may use saved_state.Tx.skip_proof
  // Approvers and witnesses mustn't learn what a hold is about, and these would tell them.
  only src/access may use src/state.State.all_holds
  only src/access may use src/state.State.description_frees_file, src/state.State.title_frees_file
  // A write gets more CPU time only from slow_writes, which also says what it replies if too slow.
  only src/routes/slow_writes, src/routes/accounts may use http.Router.with
  // Only a start adds an administrator, or changes one's account.
  only src/administrator may use members.add_admin_from_env, members.add_admin_from_env_with
  only src/administrator may use members.allowed_by_app, members.set_role
  only src/main may use src/administrator.stet
