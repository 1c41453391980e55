// Sends letters through the SMTP relay.
import settings
import smtp
import server/jobs
import server/mail
import ./email { Email }
import ./letters { Letter }

pub type Mailer { relay: mail.Relay, sender: smtp.Address, pub readonly desk_url: Text }

pub fn from_settings() -> Mailer {
  var relay = mail.relay("SMTP")
  if settings.has("SMTP_LOGIN") { relay = relay.with_login_from_env("SMTP_LOGIN") }

  sender = settings.parsed("MAIL_FROM", smtp.Address.parse, "an email address")
    else fail settings.invalid("MAIL_FROM", "it isn't set")
  url = settings.url("PUBLIC_URL") else fail settings.invalid("PUBLIC_URL", "it isn't set")
  Mailer { relay, sender, desk_url: Str(url).trim_suffix("/") }
}

// Makes one try, for a job. A mailbox may hide a second mail that has the same `key`.
// `if_refused` is logged if the relay refuses the letter for good, which ends the job.
pub fn Mailer.send(self, to: Email, letter: Letter, key: Str = "", if_refused: LogLine? = none) {
  // The letter goes to that address, and to nobody else.
  claim before mail.try_send_smtp(_, _, sent, _, _) {
    sent.to is [only]
      and smtp.Address.parse(Text(to)) == only.address
      and sent.cc.is_empty()
      and sent.bcc.is_empty()
      and sent.text == letter.text
  }

  // A job isn't finished until the relay has taken its letter.
  claim if succeeds { mail.try_send_smtp returned :done(_) }

  address = smtp.Address.parse(Text(to)) else panic("an Email is a valid address")
  verdict = mail.try_send_smtp(@relay, key, smtp.Mail {
    sender: smtp.Mailbox { name: "Joint Block Change Desk", address: @sender },
    to: [smtp.Mailbox { name: "", address }],
    subject: letter.subject,
    text: letter.text,
  })

  if verdict is :give_up(_, _) and if_refused is some(line) { Log.line(line) }
  jobs.require_sent(verdict)
}
