// The mail that tells someone of an invitation or a new update. Each is queued in the change that
// causes it, so a crash can't lose it. None names a prospect, since mail gets forwarded.
import error
import json { Json }
import smtp
import unicode
import server/backend { Tx }
import server/jobs
import ./account
import ./mailer { Mailer }
import ./respelling
import ./state { State, database }

pub type Topic = invitation | update(number: Int, adviser_id: Text)
pub Topic is Json { is_saved = true }

pub data Notice { company_id: Text, address: Text, topic: Topic }
pub Notice is Json { is_saved = true }

data Notices {}

Notices is jobs.Queue {
  name = "notices"
  Value = Notice
}

pub fn queue(edit tx: Tx, notice: Notice) { Notices {}.add(edit tx, notice.company_id, notice) }

// Runs until the server stops. `account_mail.send_links` logs what's wrong with the settings.
pub fn send_queued() {
  mailer = Mailer.from_settings() catch _ { return }
  Notices {}.run_calls(database, :one_peer, job => send(mailer, job.value))
}

fn send(mailer: Mailer, notice: Notice) {
  letter = letter_for(database.state(), notice, mailer.site_url) else return
  address = smtp.Address.parse_international(notice.address)
    else fail jobs.give_up(error.other("bad address"))
  subject = unicode.words(letter.subject).join(" ")  // A name could have a line break in it.
  mailer.send(address, subject, letter.text)
}

data Letter { subject: Text, text: Text }

// Returns none if the invitation or the adviser has gone since the notice was queued.
fn letter_for(db: State, notice: Notice, site_url: Href) -> Letter? {
  company = try db.companies.get(notice.company_id)
  founder = account.name_of(db, company.founder_id)
  match notice.topic {
    :invitation if is_still_invited(db, notice) => Letter {
      subject: "{founder} has invited you to advise {company.name}",
      text: "To accept, and read their weekly updates, sign in or create an account with this address.\n\n{site_url}\n",
    }
    :update(number, adviser_id) if db.is_adviser(notice.company_id, adviser_id) => {
      link: Href = "{site_url}/c/{notice.company_id}/updates/{number}"
      Letter {
        subject: "{company.name}: update {number}",
        text: "{founder} has published a new update. See who is in it, and who isn't.\n\n{link}\n",
      }
    }
    else => none
  }
}

// If an earlier release queued the notice, its invitation may since have been respelled.
fn is_still_invited(db: State, notice: Notice) -> Bool {
  db.invitations.has((notice.company_id, respelling.respelled(notice.address)))
}
