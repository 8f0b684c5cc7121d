// Joining, signing in, and a user's own account.
import calls
import server/backend { Password, Session, User }
import ../share/joining { anyone_may_join }
import ./mail/account_mail
import ./name { UserName, shown_name }
import ./naming
import ./roles { Role }
import ./state { Player, State, database }

pub data Me { name: Text, is_coach: Bool, is_admin: Bool }

export query me(user: User, db: State) -> Me {
  Me {
    name: db.player(user.id).name(),
    is_coach: user.role >= Role.coach.rank(),
    is_admin: user.role >= Role.admin.rank(),
  }
}

// The page calls this twice: the first call mails a code, and the second brings it. Without that, a
// stranger could join with someone else's address, and have the club's mail sent to them. The
// player's row is saved in the transaction that adds their account, so a refused name undoes both.
export mutation join(
  edit session: Session,
  name: UserName,
  email: Text,
  password: Password,
  code: Text?,
) by anyone {
  safe to repeat

  if not anyone_may_join { fail calls.forbidden("You need an invitation to join.") }
  account_mail.check_can_send()
  naming.check_is_allowed(shown_name(name))
  backend.sign_up_with_code(edit session, email, password, code, database, (draft, user) => {
    // Only the right code gets this far, so a visitor can't just ask which names are taken.
    naming.save_player(edit draft.state, draft.tx.members, user.id, Player(name))
  })
}

export mutation sign_in(edit session: Session, email: Text, password: Password) by anyone {
  safe to repeat

  backend.sign_in(edit session, email, password, database)
}

export mutation change_password(
  edit session: Session,
  user: User,
  old_password: Password,
  new_password: Password,
) {
  backend.change_password(edit session, user, old_password, new_password, database, (_, _) => {})
}
