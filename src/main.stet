// The Joint Block Change Desk: a jointly held address block changes only once each of its contacts
// has approved, with a code that was mailed to them. NOTES.md lists what must always hold.

import cores
import keys
import settings
import system
import server/config
import server/db { Db }
import server/db_group
import server/email_codes
import server/http
import server/mail
import ./access { Role }
import ./accounts
import ./answers
import ./blocks
import ./codes
import ./database
import ./mailer { Mailer }
import ./notices
import ./pages
import ./proposals
import ./review_routes
import ./store

// Only these functions write to the app's tables.
claim never uses Db.write except [
  db_group.update,
  store.save_ended,
  store.add_block,
  store.refresh_nesting,
  accounts.add_account,
  accounts.replace_token,
]

// And only this one, which keeps the rules, saves a block or ends its proposals.
claim never uses db_group.update except [store.update]
claim never uses store.save_ended except [store.update]

// Only these name a change's cause, and each takes what shows that its caller may ask for it.
claim never uses store.update except [
  store.delegate,
  store.edit_contacts,
  store.correct_prefix,
  store.propose,
  store.answer,
]

// Only these routes, whose claims tie it to the request, change a delegation or record a prefix, a
// proposal or an answer. A new block gets its first delegation as it's added.
claim never uses store.delegate except [blocks.delegate, store.add_block]
claim never uses store.correct_prefix except [blocks.correct_prefix]
claim never uses store.propose except [proposals.propose]
claim never uses store.answer except [answers.approve, answers.reject]

// Only this route, whose claims tie it to the form's code, shows a proposal on a page.
claim never uses pages.proposal except [review_routes.submit]

// Codes are made in one place, and all mail goes through functions that say whom it's for.
claim never uses email_codes.request except [codes.queue_if_room]
claim never uses email_codes.send_codes except [codes.send_requested]
claim never uses mail.try_send_smtp except [Mailer.send]
claim never uses Mailer.send except [codes.forward, notices.send]

// Only the save that applies a proposal queues its notices.
claim never uses notices.queue_applied except [store.save_ended]
claim before notices.queue<notices.AppliedChange>(_, _, _) inside notices.queue_applied { true }

// Only the save that takes an address off a block tells it so.
claim never uses notices.queue_removals except [store.update]
claim before notices.queue<notices.Removal>(_, _, _) inside notices.queue_removals { true }

// Only the save that changes a prefix tells the contacts so.
claim never uses notices.queue_corrections except [store.update]
claim before notices.queue<notices.Correction>(_, _, _) inside notices.queue_corrections { true }

fn add_routes(edit router: http.Router<Text>, post: Mailer) {
  from post

  // Each write is safe to send again as it is, so none needs a key.
  router.ignore_idempotency_keys()

  accounts.add_routes(edit router)
  blocks.add_routes(edit router)
  proposals.add_routes(edit router)
  answers.add_routes(edit router)
  review_routes.add_routes(edit router)
  router.background(() => codes.send_requested(post))
  notices.add_senders(edit router, post)
  router.health("/healthz", () => true)
}

// HOSTS lists the names that the server answers to, and DATABASE_URL names the database.
fn main() {
  system.private_file_modes()  // so that this machine's other users can't read what it saves
  host = settings.host("HOST") else "127.0.0.1"
  port = settings.port("PORT") else 8080
  admin_token = Keys.get("ADMIN_TOKEN") else fail config.invalid("ADMIN_TOKEN", "it isn't set")
  if not keys.has_min_size(admin_token, 16) {
    fail config.invalid("ADMIN_TOKEN", "it's under 16 bytes, so it could be guessed")
  }

  http_config = http.Config { max_body: 65_536, staff_role: Int(Role.operator) }

  // Check the settings first, since a migration can't be undone.
  http_config.validate(host)
  post = mailer.from_settings()

  // Transactions behave as if they ran one at a time, across all copies of the server. So what a
  // handler has checked is still true when it commits.
  var opened = db.open_from_settings(db.all_serializable())
  opened.migrate<database.Migrations>()

  // Up to four cores serve requests. They share what's created above, and the database's
  // connections. Each has its own copy of anything that's created inside this call.
  cores.each(config.core_count(port), _ => {
    with Db = opened {
      http.serve(
        host,
        port,
        http_config,
        request => access.sign_in(request, admin_token),
        review_routes.errors,
        router => add_routes(edit router, post),
      )
    }
  })
}
