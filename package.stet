stet 55 sha384:26ddffcae810c9e652173bd82c143449b901fbec22662ef3d37be99e9c436ea6b13803723d2f2c6d0cbd96cded67af8a

// All that this program may access. If its code needs more, stet check says what to add.
limits src/main.stet
  may listen on ($HOST or 127.0.0.1):($PORT or 8080), 127.0.0.1:0
  // On old data, the first start listens on a spare port and calls itself there.
  may connect to 127.0.0.1
  only src/old_passwords may use net.connect
  may read $BACKUP_SENT
  // `including` lets an operator link a subfolder to another disk, which they name in MORE_DATA.
  may edit ($DATA or data) including $MORE_DATA
  nobody may use saved_state.Tx.skip_proof
  // The one call in src/accounts that makes an account uses up an invitation.
  only src/accounts may use members.sign_up_and_log_in
  only src/invitations may use members.add_account
  nobody may use members.sign_up, members.sign_up_by_name, members.sign_up_with_identity, members.sign_up_as_guest
  only src/passwords may use members.new_password, members.set_password, members.allowed_by_app, settings.Secret.expose
