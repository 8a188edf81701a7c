// Tells people by email that they've been served. The mail has only a link, and never a filing's
// title or text, since it can't be taken back when a lawyer leaves.
import error
import json { Json }
import smtp
import server/jobs
import server/mail
import server/saved_state { Tx }
import ./access
import ./mail_settings { Mailer }
import ./model/filing { Filing }
import ./state { database, EntryKey }

pub data Notice { account_id: Text, case_id: Text, number: Int }

pub Notice is Json { is_saved = true }

data Notices {}

Notices is jobs.Queue {
  name = "service_notices"
  Value = Notice
}

// Mails those who are `served`, unless it's their own filing. Call this in the change that serves
// them, so that a crash can't lose the mail.
pub fn queue(edit tx: Tx, key: EntryKey, filed: Filing, served: Set<Text>) {
  (case_id, number) = key
  for account_id in served {
    if filed.is_own(account_id) { continue }
    Notices {}.add(edit tx, account_id, Notice { account_id, case_id, number })
  }
}

// Runs until the server stops. account_mail logs what's wrong with the settings, if anything is.
pub fn send_queued() {
  (mailer, site_url) = (mail_settings.mailer(), mail_settings.site_url()) catch _ { return }
  Notices {}.run_calls(database, :one_peer, job => send(mailer, site_url, job.value))
}

fn send(mailer: Mailer, site_url: Href, notice: Notice) {
  // Each try asks afresh, since they may have been taken off the case while the mail waited.
  claim before mail.try_send(_, _) {
    access.caption_to_mail(account_id: notice.account_id, case_id: notice.case_id) returned some(_)
  }

  email = database.members().get(notice.account_id)?.name else return
  address =
    smtp.Address.parse_international(email) else fail jobs.give_up(error.other("bad address"))
  caption = access.caption_to_mail(database.state(), notice.account_id, notice.case_id) else return
  link: Href = "{site_url}/cases/{notice.case_id}/filings/{notice.number}"
  message = smtp.Mail {
    sender: smtp.Mailbox { name: "", address: mailer.sender },
    to: [smtp.Mailbox { name: "", address }],
    subject: "You've been served with a filing",
    text: "You've been served with filing {notice.number} in {caption.title} ({caption.number}).\n\nSign in to read it:\n{link}\n",
  }

  with mail.Transport = mailer.relay { jobs.require_sent(mail.try_send("", message)) }
}
