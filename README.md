# Approved Unless You Object

An approval calendar for a marketing agency and its clients, written in Stet. Each client decides which kinds of post may go ahead after some days of silence, and which always need a yes. They approve or object from their own calendar, and can approve a whole group of posts at once. The agency sees what's cleared, on what grounds and from when, and marks it published by hand. Both sides share each post's history and a record of what went out. A post is a text and up to ten pictures, which the client approves together.

NOTES.md has the rules, and the choices that were made where SPEC.md is silent.

## Trying it

    ADMIN_NAME=Maya ADMIN_EMAIL=maya@example.com ADMIN_PASSWORD=choose-your-own stet run --watch

That needs Node 22.15 or later. Open http://127.0.0.1:8081, sign in, add a client and invite a reviewer. The mail is printed, so open its link in a private window to be the client.

    stet prove    # proves the rules
    stet test     # runs the tests, and with --scripts also opens the built page in Chromium

The tests that show pictures or measure a screen need Chromium even without --scripts.

## When silence doesn't count
**The client wasn't told.** A version that's still counting down after 12 hours needs a yes, unless the relay has taken its notice for at least one reviewer.
- Once a notice has gone in time, no outage of the server or the mail stops the clock.
- A mail that bounces after the relay took it still counts.
- Versions that were saved before this rule count as notified.
- A notice counts from when the server saves that it went. If the server stops just before that, and stays down past the 12 hours, the post needs a yes.

**The client already said no.** A post that's sent or edited needs a yes if its text or any of its pictures matches any version of another of that client's posts that has a standing objection, even a withdrawn post. Case and white space are ignored in a text, and a picture has to have the same bytes. The editor warns of either.
- A reworded text isn't caught, even if only a comma has changed.
- Nor is a picture that has been cropped or re-saved.
- Nor is a copy that was sent before the objection, and hasn't been edited since.

## Pictures
Each is a JPEG or a PNG of up to 5,000,000 bytes, and is known by the SHA-256 of its bytes.
- Its format is judged by how the file begins. A damaged one that begins properly is accepted, and the editor's preview and the post's screen then say that it didn't load.
- It's kept byte for byte, so the client also gets whatever the file records, such as where a photo was taken. There are no smaller copies, so a post's screen can load 50 MB. The question that "Approve all" asks draws the same files small, and loads them as they're scrolled near.
- Sent pictures are kept for good, in DATA/blobs, and nothing but the disk limits them. One that nothing uses is deleted within two days if the server is running, though earlier backups still have it.

## What's proved
These hold for every change that the server can save, and are checked again as it saves (src/rules.stet):
- A post with a standing objection is never marked published. Only the client's yes lifts an objection, and nobody can reword one.
- Only the agency marks a post published, and only once that version has the client's yes, or its whole waiting period has passed and it's marked as told.
- Each version starts as untold. No signed-in user can mark one as told, and nothing can after 12 hours. If one is still counting down untold by then, its post needs a yes for good.
- A post that's sent or edited needs a yes if its text matches any version of another of that client's posts that has a standing objection. What counts as a match is only tested.
- So does one with a picture whose id is in any version of such a post.
- Only the agency adds a picture. It's stored under its file's hash, and that file is never swapped for another.
- A draft or a version is only saved if all its pictures are stored, and no picture is deleted while a draft or any version has it.
- A new or edited post has no approval, and a higher version, even if only its pictures changed. Its wait starts then, and is at least what the client's rule for its kind says.
- Only an edit or an objection cancels a yes.
- The waiting period of a post that has been sent never gets shorter. When a client changes a rule, no post of that kind is left counting down a shorter period.
- Only a client's own reviewers change its rules, approve or object. Only the agency adds clients and reviewers, and writes drafts and posts.
- An objection, a yes, a rule, a reviewer's invitation, a draft, a version, a publication, a withdrawal and an entry in the history are each signed with who really made them, and when.
- Nobody is renamed once they've accepted their invitation. Whether they have is asked of the sign-in library on every call that changes a name.
- A post that has been sent is never deleted or moved to another client, and never changes once it's published or withdrawn. No client or reviewer is removed.
- Every change to a post, apart from marking it as told, adds an entry to its history that says what changed, and no entry tells of a change that wasn't made. Only the agency and the post's own client add entries, and none is changed or removed.
- No comment, edit or yes takes a post's history past 300 entries, and no reviewer adds to ten standing objections of their own.

These are proved of today's queries and mutations, from their arguments to what they save or reply, unless the call panics:
- **Status** (src/cards.stet). On a post's screen, the calendar, the lists and the record, each post that has been sent comes with its saved text, its list of pictures and its true status. A cleared or published one has its grounds: who said yes and when, or else how many days of silence and when they ended. One that needs a yes because nobody was told has that reason. Any other card in those lists is a saved draft, with its own text, and only the agency gets one. The list of what's in progress has every open post of each client that the reader may see, and for the agency every draft. The agency's calendar has every draft on the days of its grid.
- **Old screens** (src/answers.stet and src/publishing.stet). A yes or a publication is accepted only if the version, the number of pictures and the objections that the page sends back are still the post's own, so a yes lifts no others. No other route can call those two steps, though one that set a post's fields itself would need its own claim.
- **Approve all** (src/answers.stet). The call succeeds just when every post that it lists is the reviewer's own client's. It approves exactly those that are still the version that the page sent back, are open, have no yes and no objection, and have room in their history. Each gets that reviewer's yes and one entry that says so, even if it's listed twice, and no other post or history changes. The reply says truly which were approved. The reason that it gives for each of the others is only tested.
- **Fair requests succeed.** Until a post is published or withdrawn, each of its client's reviewers can object to it, unless ten of their own objections already stand. From a fresh screen they can approve it if nobody has and its history isn't full, and the agency can publish it if it's cleared.
- **Longer waits** (src/waits.stet). A stricter rule lengthens just that client's posts of that kind which are counting down a shorter period. Disabling the last reviewer who can sign in makes each of their posts that's counting down need a yes, and no other route can disable a reviewer. Neither touches any other post, such as one that silence has cleared.
- **Deadlines** (src/post.stet). If nobody acts, a post that's marked as told clears at its deadline and no sooner, and silence clears no other. The step that edits a post never makes it clear sooner than it would have with its notice sent in time, unless the server's clock is set back.
- **Being told** (src/notifications.stet). Only the mail queue calls the step that marks a version as told, and only after a try in which the relay took the mail. That it's the right version's mail is only tested.
- **Privacy** (src/access.stet and src/secrets.stet). A client's saved post or history can be opened only for the agency or that client's reviewers, or by the mail queue for one of those reviewers. A reviewer who asks to read another client's post, or a draft, gets the same refusal as if it didn't exist. This doesn't cover copies, such as mail.
- **Pictures' privacy** (the same files). A stored picture is given only to the agency, or to a reviewer whose client was sent it in some version, and they always get the file that's stored under that id. Any other reviewer gets the same refusal as if it didn't exist. Only one route calls the upload libraries to send a file. That it sends what access.stet gave it, and turns away visitors and disabled accounts, is only tested.

The compiler also checks that no route calls the library to set someone else's password or address, or to hand out their invitation code. The one route that removes an account is proved to refuse a reviewer's (src/main.stet).

The proofs trust Stet's store, its files, its sign-in, the server's clock, that no two objections get the same id, and that no two pictures have the same SHA-256. They can't tell whether a reviewer really works for the client, or whether a mail that the relay took was ever read. The rules are about changes, so rows that another release saved aren't checked again.

## What's checked as it saves, but not proved
- No account is on both sides.

## What's only tested
- That the page sends back the version and the objections that it showed, and all that it shows.
- Which groups have "Approve all", that it sends just the posts that its question showed, that the screen reports the reply, and that it mails nobody.
- Which sent posts a month's calendar and a year's record have, which days a month's grid has, and that the calendar has no other drafts. The tests plan one for every day of 22 months.
- The order of the lists, and a draft's own screen.
- That a notice which goes in time gets its version marked as told, and that a post which repeats nothing keeps its usual wait.
- That sending, editing, withdrawing, commenting and asking for a yes succeed, and save what was asked for. Changing a rule and disabling a reviewer are proved to save the right thing, but only tested to succeed.
- That a post can't be sent or edited while its client has no reviewer who can sign in.
- The reason that the history gives for a longer wait, and that a post's screen lists its whole history.
- That no other reply gives away a draft or another client's data.
- Which files are accepted as pictures, that they come back byte for byte, and that unused ones are deleted in time.
- That the editor waits for its uploads and warns of a repeat, and that a post's screen shows and downloads that version's pictures. A scene's pictures never load, so test/pictures.mjs checks loading, layout and downloads in Chromium, and that the deadline beside the title needs no scrolling.
- Races, lost replies, crashes and restarts.
- The mail: who gets it, what it says, and that it's retried.

## Reading the code
Start with src/post.stet, which has a post's life as plain functions. src/state.stet is what's saved, src/rules.stet how that may change, and src/access.stet who may see it. Most other files in src/ export what the screens in site/src/ call, and share/ has what both need.

The page uses Stet's look, data table, diff view, dialogs, menus, toasts, tooltips, avatars, icons and uploads, and extra/sortable for a post's pictures. It leaves out extra/zoomable, since a link opens a picture at full size in the browser's own viewer, which zooms too. The calendar doesn't use extra/sortable, since dragging a post to another day would be an edit, and a slip of the hand shouldn't cancel an approval. The month is a grid of days with nothing to sort, so it isn't a data table. A plain select is enough for an agency's clients, so there's no combobox. "Approve all" asks in a `Dialog`, since `dialog.confirm` takes only text and can't show the posts.

## Putting it online
For a hosting service, run `stet release --verify --target x86_64-linux-gnu` and then `stet deploy docker`, which adds a Dockerfile and out/backup. Ship everything in out/, and give it these settings. `stet doc DEPLOY BACKUPS` has the rest.
- HOST=0.0.0.0 serves other machines, and PORT is 8080 by default. HOSTS lists the names that people call it by, separated by commas, such as notes.example.com or a router's nas.lan or nas.fritz.box. The server refuses any other, apart from an address or a local name such as localhost.
- STET_BEHIND_PROXY=https says that a proxy in front of it handles TLS. With no proxy, as on a local network, set it to `none`. Passwords and cookies then travel unencrypted. A proxy has to allow requests of a little over 5 MB, for pictures.
- DATA is the folder that it saves in, which has to be on a disk that lasts. After the first start, set DATA_THERE=1, so that it won't start empty if that disk is missing. Back it up with `out/backup --from FOLDER --to NEW_FOLDER`, and never with cp. The pictures are the store's own files, in DATA/blobs, which Stet's backups include. No test here runs out/backup, so restore one and open a picture before you rely on it.
- ADMIN_EMAIL and ADMIN_PASSWORD add an admin, whom clients see as ADMIN_NAME. Admins can demote or disable each other. Use an address that's yours, since its mail can reset the password. If no admin can sign in, a new address adds another.
- SMTP is the mail relay's HOST:PORT, and SMTP_LOGIN is user:password@HOST if it needs a login. MAIL_FROM is the sender's address, and SITE_URL is where a mail's links lead. Nobody can be invited without these.
