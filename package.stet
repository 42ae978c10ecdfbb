stet 55 sha384:26ddffcae810c9e652173bd82c143449b901fbec22662ef3d37be99e9c436ea6b13803723d2f2c6d0cbd96cded67af8a

// All that this program may access. If its code needs more, stet check says what to add.
limits src/main.stet
  may listen on ($HOST or 127.0.0.1):($PORT or 8080)
  may read $BACKUP_SENT
  // `including` lets an operator link a subfolder to another disk, which they name in MORE_DATA.
  may edit ($DATA or data) including $MORE_DATA
  // A route that takes keys has to take an access.OnRing, or one ring's key would open the others.
  only src/access, src/accounts, src/rings may use http.SignedIn.admit
  // These would add a person without an admin's password.
  nobody may use members.sign_up, members.sign_up_and_log_in, members.sign_up_by_name, members.sign_up_with_identity, members.sign_up_as_guest
  only src/main may use members.add_admin_from_env, members.add_admin_from_env_with
  // Such a change would be left out of the proof that every stored ring is sound.
  nobody may use saved_state.Tx.skip_proof
  // It marks the names that a spreadsheet would change.
  only src/spreadsheet may use csv.Writer.for_people, csv.Writer.for_programs, csv.Writer.write_row, csv.Writer.write_cell
