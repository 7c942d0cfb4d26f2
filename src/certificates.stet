// Signing a pour off, reopening it, and reading its certificates.
import calls { Seen }
import server/backend { Now, Tx, User }
import ../share/description { Phrase }
import ../share/words
import ./access
import ./account
import ./calendar
import ./certificate { Certificate, Contents, Remark, Signature, Withdrawal }
import ./certificate_rules
import ./cubes
import ./finding { Finding }
import ./pour { Pour }
import ./roles { Role }
import ./state { State }
import ./whole_pour

pub type Prospect = ready(contents: Contents, discards: Int) | not_ready(reason: Text)

// `revision` is different after each change to the pour.
pub data Preview { revision: Int, prospect: Prospect }

// The certificate that signing would issue now. A pour that isn't ready is no refusal here, so that
// the chief's screen stays if it changes under them.
export query preview(user: User, db: State, now: Now, number: Int) -> Preview {
  access.permit(user.role, :sign_pours)
  saved = access.pour_to_read(db, number)
  prospect: Prospect = if saved.is_ready_to_sign() {
    emptied = whole_pour.with_tank_emptied(saved)
    :ready(contents_of(db, number, emptied, user.id, now), saved.in_tank())
  } else {
    :not_ready(why_not_ready(saved))
  }

  Preview { revision: revision_of(db, number), prospect }
}

// `seen` is the revision that the chief previewed. Returns the certificate's number.
export mutation sign(
  edit db: State,
  edit tx: Tx,
  number: Int,
  seen: Seen<Int>,
  remark: Remark?,
) -> Int {
  spec has_remark = remark is some(typed) and not typed.is_blank()
  claim succeeds
    == (tx.role >= Role.chief.rank()
      and (old db).pours.row(number) is some(was)
      and was.certificate is none
      and certificate_rules.is_finished(was)
      and seen.value == (old db).history.count_in(:under(number))
      and (has_remark or finding.of_pour(whole_pour.with_tank_emptied(was)) is :passed))

  claim if succeeds {
    db.changes_only_pour(old db, number)
      and (old db).pours.row(number) is some(was)
      and db.pours.row(number) is some(now)
      and now.certificate == result
      and whole_pour.empties_tank(was, Pour { ..now, certificate: none })
  }

  claim if succeeds {
    db.certificates.differs_only_at((old db).certificates, result)
      and (old db).certificates.row(result) is none
      and db.certificates.row(result) is some(added)
      and db.pours.row(number) is some(now)
      and added.contents.finding == finding.of_pour(Pour { ..now, certificate: none })
      and added.contents.signed == signature(old db, tx.user_id, tx.now)
      and added.remark == if has_remark { remark } else { none }
  }

  // The proof of `State.rules` leans on this.
  claim if succeeds and (old db).is_valid() { db.is_valid() }

  saved = access.pour_to_change(db, tx.role, :sign_pours, number)
  if not saved.is_ready_to_sign() { fail calls.invalid(why_not_ready(saved)) }
  seen.check_unchanged(
    revision_of(db, number),
    message: "Someone has just changed this pour. Check the certificate again before you sign.",
  )

  issued = (db.certificates.all().keys().last() else 0) + 1
  emptied = whole_pour.with_tank_emptied(saved)
  contents = contents_of(db, number, emptied, tx.user_id, tx.now)
  written = if remark?.is_blank() == false { remark } else { none }
  if written is none and contents.finding is not :passed {
    fail calls.invalid("Add a remark, since the finding isn't “Passed”.", field: "remark")
  }

  discarded = if saved.in_tank() == 0 { "" } else { " Discarded {words.cubes(saved.in_tank())}." }
  text = "Signed {words.certificate_mark(issued)}: {contents.finding.title}.{discarded}"
  db.certificates.insert(issued, Certificate { contents, remark: written })
  db.save_pour(edit tx, number, Pour { ..emptied, certificate: issued }, text)
  issued
}

// `seen` is the number of the certificate that the chief means to withdraw.
export mutation reopen(edit db: State, edit tx: Tx, number: Int, seen: Seen<Int>, reason: Phrase) {
  claim if (old db).is_valid() {
    succeeds
      == (tx.role >= Role.chief.rank() and (old db).pours.row(number)?.certificate == seen.value)
  }

  claim if succeeds {
    db.changes_only_pour(old db, number)
      and (old db).pours.row(number) is some(was)
      and db.pours.row(number) == Pour { ..was, certificate: none }
      and db.certificates.differs_only_at((old db).certificates, seen.value)
      and db.certificates.row(seen.value)?.withdrawal
        == Withdrawal { by: signature(old db, tx.user_id, tx.now), reason }
  }

  access.permit(tx.role, :sign_pours)
  saved = access.pour_to_read(db, number)
  in_force = saved.certificate else fail calls.invalid("This pour has no certificate in force.")
  mark = words.certificate_mark(in_force)
  seen.check_unchanged(in_force, message: "Someone has signed this pour again, as {mark}.")

  withdrawal = Withdrawal { by: signature(db, tx.user_id, tx.now), reason }
  db.certificates.put(in_force, Certificate {
    ..access.certificate_to_read(db, in_force),
    withdrawal,
  })

  text = "Reopened the pour, which withdrew {mark}: {reason}"
  db.save_pour(edit tx, number, Pour { ..saved, certificate: none }, text)
}

pub data ShownCertificate { contents: Contents, remark: Text?, withdrawal: Withdrawal? }

export query one(_: User, db: State, number: Int) -> ShownCertificate {
  saved = access.certificate_to_read(db, number)
  ShownCertificate { contents: saved.contents, remark: saved.remark, withdrawal: saved.withdrawal }
}

pub data ListedCertificate { key number: Int, finding: Finding, is_withdrawn: Bool }

// Newest first.
export query of_pour(_: User, db: State, number: Int) -> List<ListedCertificate> {
  db.certificates.all_with_key(it => it.of_pour, number).reversed().map(row => {
    saved = row.value()
    ListedCertificate {
      number: row.key(),
      finding: saved.contents.finding,
      is_withdrawn: saved.withdrawal is not none,
    }
  })
}

// Each change to a pour adds a line to its history, even one that undoes another.
fn revision_of(db: State, number: Int) -> Int { db.history.count_under(number) }

fn why_not_ready(saved: Pour) -> Text {
  if saved.certificate is some(in_force) { return words.signed_notice(in_force) }
  if saved.void_reason is not none { return words.void_notice }
  "This pour isn't ready to sign, since a test is still waiting."
}

fn contents_of(db: State, number: Int, emptied: Pour, user_id: Str, now: Moment) -> Contents {
  Contents(number, emptied, signature(db, user_id, now), id => account.name_of(db, id))
}

fn signature(db: State, user_id: Str, now: Moment) -> Signature {
  Signature { name: account.name_of(db, user_id), day: calendar.today(db, now) }
}
