// Mails urgent notices, since an artist may not open the app again until they've booked their trip.
import error
import json { Json }
import smtp
import server/backend { Tx }
import server/jobs
import server/mail
import ./mail_settings { Mailer }
import ./state { Notice, database }

data Letter { address: Text, plant_id: Text, plant_name: Text, text: Text }

Letter is Json { is_saved = true }

data Letters {}

Letters is jobs.Queue {
  name = "notice_letters"
  Value = Letter
}

pub fn queue(edit tx: Tx, to: Str, notice: Notice) {
  spec reader = (old tx).members.get(to)
  claim jobs.Queue.add.calls.size == if reader?.disabled == false { 1 } else { 0 }
  claim before add_letter(_, _, letter) {
    reader?.name == letter.address
      and letter.plant_id == notice.plant_id
      and letter.plant_name == notice.plant_name
      and letter.text == notice.text
  }

  member = tx.members.get(to) else return
  if member.disabled { return }
  Notice { plant_id, plant_name, text, .. } = notice
  add_letter(edit tx, to, Letter { address: member.name, plant_id, plant_name, text })
}

// A claim can't read the argument of a trait's method, so `queue`'s names this instead.
fn add_letter(edit tx: Tx, to: Str, letter: Letter) { Letters {}.add(edit tx, to, letter) }

// By default a letter is dropped as soon as the relay refuses it, though that may be only for a
// full mailbox. Tries come every five or ten minutes, so this many take two weeks or more.
const persistent = jobs.Options { give_up: :after_tries(4_000) }

// Runs until the server stops. account_mail.stet logs what's wrong with the settings.
pub fn send_queued() {
  (mailer, site_url) = (mail_settings.mailer(), mail_settings.site_url()) catch _ { return }
  Letters {}.run_calls(database, :one_peer, job => send(mailer, site_url, job), options: persistent)
}

fn send(mailer: Mailer, site_url: Href, job: jobs.Job<Letter>) {
  letter = job.value
  address = smtp.Address.parse_international(letter.address)
    else fail jobs.give_up(error.other("bad address"))
  link: Href = "{site_url}/plants/{letter.plant_id}"
  message = smtp.Mail {
    sender: smtp.Mailbox { name: "", address: mailer.sender },
    to: [smtp.Mailbox { name: "", address }],
    subject: "One of your claims needs attention",
    text: "{letter.plant_name}: {letter.text}\n\n{link}\n",
  }

  jobs.require_sent(mail.try_send_smtp(mailer.relay, job.idempotency_key, message))
}
