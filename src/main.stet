// Starts the server, which embeds the built page. Its settings are HOST, PORT, HOSTS, DATA,
// STET_BEHIND_PROXY, ADMIN_NAME, ADMIN_EMAIL, ADMIN_PASSWORD and those in mail_settings.stet.

import cores
import settings
import system
import server/attachments
import server/backend
import server/backend_uploads
import server/built_page
import server/compression
import server/config
import server/earlier_pages
import server/http
import server/members
import server/password_reset
import server/private_rows
import server/saved_state
import ./access
import ./answers
import ./invitations
import ./outbox
import ./people
import ./pictures
import ./post
import ./publishing
import ./reviewers
import ./routes
import ./secrets  // so that its claims are proved
import ./state { database }

// Only access.stet and the rules can look inside a private row. This doesn't cover a copy of one.
claim never uses private_rows.read_as except [access.open, access.post_for_mail, state.State.rules]

// Only the mail queue reads a post with nobody signed in, or says that a client was told.
claim never uses access.post_for_mail except [outbox.send_all]
claim never uses state.State.mark_told except [outbox.send_all]

// One route sends files, and it asks access.stet for each.
claim never uses backend_uploads.send except [pictures.send]
claim never uses backend_uploads.send_unchecked except [pictures.send]
claim never uses attachments.send except [pictures.send]
claim never uses attachments.show except [pictures.send]

// These exports are proved to act only on what was on the screen, so no other may do their job.
claim never uses post.Post.approve except [answers.approve, answers.approve_all]
claim never uses post.Post.publish except [publishing.mark_published]

// The first of these refuses a reviewer, and the second ends silence when the last one goes.
claim never uses members.disable except [people.set_disabled, reviewers.set_disabled]

// A signature only means something if nobody else can get into that account.
claim never uses members.set_name
claim never uses members.set_password
claim never uses password_reset.invite_by_hand

// This function saves each link's sender, without which the link would outlive their right.
claim never uses password_reset.invite except [invitations.Invitation.save]

// Removing an account would silence a reviewer too, and this function refuses to remove one.
claim never uses members.remove_account except [invitations.end_for_team]
claim never uses members.withdraw_invitation except [invitations.end_for_team]

fn main() {
  system.private_file_modes()  // so that this machine's other users can't read what it saves
  host = settings.host("HOST") else "127.0.0.1"
  port = settings.port("PORT") else 8080
  routes.config().validate(host)  // so that a bad setting stops it before it upgrades the data
  var page = built_page.load()
  with saved_state.Store = database.open(state.store_options) {
    // After a deploy, a returning visitor then downloads only what has changed in the scripts.
    earlier_pages.remember(edit page, database.upload_folder().path)
    people.add_first_admin()

    // Up to four cores serve requests. They share what's provided above, and each has its own
    // copy of anything that's created inside this call (stet doc SERVICE.cores).
    cores.each(config.core_count(port), _ => {
      http.serve(
        host,
        port,
        routes.config(),
        routes.identify,
        backend.error_response,
        store: database.upkeep(),
        router => {
          routes.add(edit router)

          router.public_page("GET /*", page)
          router.health("/healthz", () => true)
        },
        order: compression.Gzipped(),
      )
    })
  }
}
