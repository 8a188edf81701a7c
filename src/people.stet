// What clerks do to other people's accounts. Each can disable those of a lower rank, and chief
// clerks can also demote or disable each other. Nobody can do that to themselves, so a chief is
// always left.
//
// Nothing here sets a password or an address, since whoever can do that can sign in as anyone, and
// read what's private to them. People choose their own passwords, by a link that's mailed to them.
import calls { Edit }
import fields
import time { Date }
import server/backend { After, Staff, Tx }
import server/members
import server/password_reset
import ./account_guards
import ./account_mail
import ./model/person { Name, Person, Profile }
import ./roles { Role }
import ./rules
import ./state { database, State }

// If the role went to whoever joined first, a stranger could take over a new server. A new
// ADMIN_EMAIL always adds another chief, who can then disable the old ones.
pub fn add_first_admin() {
  members.add_admin_from_env_with(
    "ADMIN_EMAIL",
    "ADMIN_PASSWORD",
    database,
    Role.chief_clerk.rank,
    (draft, admin) => { draft.state.people.insert(admin.id, Person("Chief Clerk")) },
  )
}

pub data Account {
  key id: Text,
  profile: Profile,
  email: Text,
  role: Role,
  is_invited: Bool,
  is_disabled: Bool,
  may_change: Bool,
}

pub Account is fields.Fields

export query list(staff: Staff) -> List<Account> {
  database.members().list().items.filter_map(member => Account {
    id: member.id,
    profile: (try database.state().people.get(member.id)).profile,
    email: member.name,
    role: roles.with_rank(member.role),
    is_invited: member.invited,
    is_disabled: member.disabled,
    may_change: member.role < staff.role
      or (member.role == staff.role
        and staff.role >= Role.chief_clerk.rank
        and member.id != staff.id),
  })
}

// Adds a member, and mails them a link. Until they've used it, inviting them again sends a new one.
// Checking the mail settings needs a port, which a transaction can't use. So this returns `After`,
// and Invitation's `save` is the transaction.
export mutation invite(_: Staff, name: Name, email: Text, role: Role) -> After<Invitation, ()> {
  account_mail.check_can_send()
  After(Invitation { name, email, role })
}

data Invitation { name: Name, email: Text, role: Role }

Invitation is backend.Change {
  fn save(self, staff: Staff, edit db: State, edit tx: Tx) {
    if @role is not :member { roles.check_is_chief(staff.role) }
    member = password_reset.invite(edit tx, @email, members.as_staff(staff), database)
    give_role(staff, db, edit tx, member.id, @role)

    // Someone who is invited again stays on the roll.
    var invitee = db.people.get(member.id) else Person(@name)
    invitee.profile.name = @name
    invitee.is_invited = true
    db.people.put(member.id, invitee)
  }
}

export mutation update(
  _: Staff,
  edit db: State,
  edit tx: Tx,
  id: Text,
  change: Edit<Profile>,
) -> Profile {
  account_guards.check_may_keep_account(db, tx, id)
  var saved = db.people.get(id) else fail calls.not_found("That account has been deleted.")
  saved.profile = change.over(saved.profile)
  if saved.profile.bar_number is none { check_has_no_clients(db, id, db.court.date_at(tx.now)) }
  db.people.put(id, saved)
  saved.profile
}

fn check_has_no_clients(db: State, lawyer_id: Str, today: Date) {
  for case in db.cases.all_with_key(it => it.named, lawyer_id).values() {
    theirs = case.parties.flat_map(it => it.appearances).filter(it => it.lawyer_id == lawyer_id)
    if theirs.any(it => it.term.stage_on(today) is not :ended) {
      fail calls.invalid(
        "They're still counsel in {case.caption.number}. Record that they've stopped first.",
        field: "bar_number",
      )
    }
  }
}

// Removes someone who hasn't accepted, which ends their link and frees their address.
export mutation withdraw(staff: Staff, edit db: State, edit tx: Tx, id: Text) {
  claim if succeeds { rules.spares_the_clerks(old db, old tx, id, none) }

  account_guards.check_may_choose_clerks(db, tx, id)
  if db.cases.count_by(it => it.named, id) > 0 {
    fail calls.invalid("A case names this person. Take them off it first.")
  }

  members.withdraw_invitation(edit tx, id, members.as_staff(staff), database)
  db.people.remove(id)
}

export mutation set_role(staff: Staff, edit db: State, edit tx: Tx, id: Text, role: Role) {
  roles.check_is_chief(staff.role)
  give_role(staff, db, edit tx, id, role)
}

fn give_role(staff: Staff, db: State, edit tx: Tx, id: Str, role: Role) {
  claim if succeeds { rules.spares_the_clerks(db, old tx, id, role.rank) }

  account_guards.check_may_choose_clerks(db, tx, id, role)
  account_guards.check_may_keep_account(db, tx, id)
  members.set_role(edit tx, id, role.rank, members.as_staff(staff), database)
}

// For someone who has left. They're signed out and can't sign in, and their rows stay.
export mutation set_disabled(
  staff: Staff,
  edit db: State,
  edit tx: Tx,
  id: Text,
  is_disabled: Bool,
) {
  claim if succeeds and db.people.get(id) is some(it) { it.is_disabled == is_disabled }
  claim if succeeds { rules.spares_the_clerks(old db, old tx, id, none) }

  account_guards.check_may_choose_clerks(db, tx, id)
  account_guards.check_may_keep_account(db, tx, id)
  if is_disabled {
    members.disable(edit tx, id, members.as_staff(staff), database)
  } else {
    members.enable(edit tx, id, members.as_staff(staff), database)
  }

  _ = db.people.update(id, it => { it.is_disabled = is_disabled })
}
