# Approved Unless You Object

This is an approval calendar for a marketing agency and its clients, written in Stet. It saves the agency from chasing a yes for every post, and it keeps the client in control of what goes out.

The agency writes a post, which is a text and up to ten pictures, and gives it a kind, such as tip or offer. For each kind, the client decides whether some days of silence count as approval, or whether a post always needs a yes. Every kind needs a yes until they decide otherwise. The client's *reviewers* approve or object from their own calendar, one post at a time or a whole group at once. The agency sees which posts are *cleared*, on what grounds and from when. It publishes them elsewhere, and marks them as published here. Both sides can read each post's history, and a record of what went out.

SPEC.md is the owner's brief, and NOTES.md has the rules in full.

## From an empty server to a published post
You need Stet, and Node 22.15 or later. Start the server from this folder:

    ADMIN_NAME=Maya ADMIN_EMAIL=maya@example.com ADMIN_PASSWORD=choose-your-own stet run

It saves its data in the folder data/, and prints each mail in place of sending it. You'll play two people: Maya, who works for the agency, and Ann, who reviews for a bakery.

1. **Sign in as Maya.** Once the server prints "ready", open http://127.0.0.1:8080, and sign in with the address and the password above.
2. **Add a client.** Open "Clients", type `Fern Bakery`, and press "Add client".
3. **Invite its reviewer.** Open Fern Bakery, enter `Ann` and `ann@example.com`, and press "Invite reviewer". The server prints a mail with a link that has `/reset#` in it.
4. **Become Ann.** Open that link in a private window, choose a password such as `fresh-rye-daily`, and press "Set password". Press "Sign in with it", and sign in as `ann@example.com`.
5. **Set a rule, as Ann.** Open "Your rules". Beside "Tips", choose "Silence is a yes after", leave it at 3 days, and press "Save".
6. **Send a post, as Maya.** Open "Calendar", press "New post", and choose Fern Bakery. Enter the title `Rye` and any text, choose "Tip", and plan it for today or any later day. Press "Send to Fern Bakery". The post is now "Counting down", and the server prints Ann's mail, "Approved unless you object: Rye".
7. **Say yes, as Ann.** Open "Calendar", open Rye under "Your turn", and press "Approve". If she said nothing, it would clear in three days. If she pressed "Object", it couldn't be published until she approved it.
8. **Mark it published, as Maya.** Her screen now says "Cleared". Press "Mark published", and then "It's published". Open "Record", which lists Rye with the grounds "Yes from Ann".

## Known limits
Being told:
- A mail that bounces after the relay took it still counts as telling the client. So does a version that was saved before the server kept track of its notices.
- A notice counts from when the server saves that it went. If the server stops just before that, and stays down until the post is 12 hours old, the post needs a yes.
- A new reviewer isn't mailed what's already counting down. They find it on their calendar.
- A delayed notice can come twice, or quote a deadline that has since been put back.

Repeating what the client turned down:
- A reworded text isn't caught, even if only a comma has changed. Nor is a picture that has been cropped or re-saved.
- A text that was turned down can clear on silence if it's restored after a yes, or copied with a curly apostrophe or an invisible character.
- A post is only compared as it's sent or edited. So a copy keeps its wait if it was sent before the objection, or if an earlier release let it through.
- A picture from a withdrawn, objected post, such as a logo, needs a yes for good.

Pictures:
- Each has to be a JPEG or a PNG of up to 5,000,000 bytes, which is judged by how the file begins. A damaged one that begins properly is accepted. The screens then say that it didn't load, but that doesn't stop a yes or the clock.
- A picture is kept byte for byte, so the client also gets whatever the file records, such as where a photo was taken.
- There are no smaller copies, so a post's screen can load 50 MB, and "Approve all" loads the same files.
- Nothing but the disk limits the pictures that are kept. One that has been deleted is still in earlier backups, and none is deleted while the server is down.
- Lettering on a transparent PNG can be hard to read.

Screens:
- Hebrew is laid out from left to right.
- A reviewer who opens another client's calendar link is told that nothing is waiting.
- The history says "No changes" of a line break added at the end.
- Escape discards an objection that's being typed over the calendar.
- An ended reviewer's invitation still shows as "Invited".

## What's proved
`stet prove` proves the rules below for every input. `stet test` runs the tests, and with `--scripts` it also opens the built page in Chromium. The tests that show pictures or measure a screen need Chromium either way.

The proofs are about the server. What the page shows and sends is only tested, and so is turning away visitors and disabled accounts.

A *notice* is a mail about a post or a client. A version of a post is *told* once the server has saved that the mail relay took its notice.

### For every change that can be saved
These are in src/rules.stet and src/repeats_rule.stet, and are checked again at each save.

Publishing and answering:
- A post with a standing objection is never marked published. Only the client's yes lifts an objection, and nobody can reword one.
- Only the agency marks a post published. That version must have the client's yes, or else be told and have waited its whole period.
- Only a client's own reviewers change its rules, approve or object. Only the agency adds clients and reviewers, and writes drafts and posts.
- Only an edit or an objection cancels a yes.

Waiting:
- A new or edited post has no approval, and a higher version number, even if only its pictures changed. Its wait starts then, and is at least the client's rule for the kind that the agency gave it.
- A sent post's waiting period never gets shorter, so a shorter rule affects only later posts. After a stricter one, no post of that kind is left counting down a shorter period.
- Each version starts untold. No signed-in user can make it told, and nothing can after 12 hours. If it's still counting down untold by then, the post needs a yes for good.
- A new or edited post needs a yes if it repeats a text or a picture from another of that client's posts that has a standing objection. Any version of that post counts. Which texts count as the same is only tested.

Pictures:
- Only the agency adds a picture. It's stored under its file's hash, and that file is never swapped for another.
- A draft or a version is saved only if all its pictures are stored. No picture is deleted while a draft or any version has it.

The record:
- Each objection, yes, rule, reviewer's invitation, draft, version, publication, withdrawal and entry in a history is signed with the account that made it, and the time.
- Only the agency changes who is saved as an invitation's sender, and nobody can name anyone but themselves.
- No person is renamed once they've accepted their invitation. That's checked on every call that changes a name.
- A sent post is never deleted or moved to another client. Once it's published or withdrawn it never changes, though it can still get comments. No client or reviewer is removed.
- Every change to a post, apart from becoming told, adds an entry to its history that says what changed. No entry tells of a change that wasn't made, and none is changed or removed. Only the agency and the post's own client add them.
- No comment, edit or yes takes a history past 300 entries. No reviewer has more than ten objections standing against a post.

### For the requests that the server has today
These hold unless the call panics. A new route would need claims of its own.
- **Status** (src/cards.stet). A post's screen, the calendar, the lists and the record get each sent post with its saved text, its list of pictures and its true status. If it's cleared or published, that includes who said yes and when, or how many days of silence passed and when they ended. If it needs a yes because nobody was told, that's the reason given.
- **Nothing is missed** (src/lists.stet). The list of posts in progress has every post that's neither published nor withdrawn, for each client that the reader may see. The agency also gets every draft as it was saved, both there and in its month's calendar. No reviewer's list has a draft.
- **Old screens** (src/answers.stet and src/publishing.stet). Approving one post, or marking it published, is refused unless the version, the number of pictures and the objections that the page sends back are still the post's own. So a yes lifts no objection that the page didn't know of.
- **Approve all** (src/answers.stet). The whole call is refused unless the caller reviews for the client of every post that it lists. It then approves each one, except any that isn't the version that the page sent back, is published or withdrawn, has a yes or an objection, or has a full history. Each approved post gets that reviewer's yes and one entry in its history, even if it's listed twice. No other post or history changes, and the reply says truly which were approved.
- **Fair requests succeed.** Until a post is published or withdrawn, each of its client's reviewers can object to it, unless ten of their own objections already stand. From a fresh screen, they can approve it if nobody has and its history isn't full, and the agency can publish it if it's cleared.
- **Longer waits** (src/waits.stet). A stricter rule lengthens that client's posts of that kind which are counting down a shorter period. Disabling a client's last reviewer who can sign in makes each of its posts that's counting down need a yes. Neither touches any other post, such as one that silence has cleared.
- **Deadlines** (src/post.stet). If nobody acts, a told post clears at its deadline and no sooner. Silence never clears an untold one. An edit never brings a deadline forward, unless the server's clock is set back.
- **Being told** (src/outbox.stet). Only the mail queue makes a version told, and only after the relay has taken a mail. That it was this version's notice, to one of this client's reviewers, is only tested.
- **Delayed notices** (src/outbox.stet). A notice that's marked as promising silence is only handed to the relay if its post, read just before, is still that version, waits on silence, has no objection, and is neither withdrawn nor published. That every mail which promises silence is so marked is only tested, and so is what's sent in its place. The post can still change while the relay is taking the mail.
- **Privacy** (src/access.stet and src/secrets.stet). A saved post or history can be read only for the agency or that client's reviewers, or to write a mail to one of those reviewers. This doesn't cover copies, such as the mail itself. A reviewer who opens another client's post, or a draft, is refused as if it didn't exist.
- **Pictures' privacy** (the same files). The check on a picture lets in the agency, and any reviewer whose client was sent it in some version, and finds them the right file. It refuses any other reviewer as if the picture didn't exist. Only one route sends files, and that it obeys this check is only tested.
- **Accounts** (src/main.stet). No route uses the sign-in library's ways to set someone else's password or address, or to hand out their invitation code. None removes a reviewer's account, and only one disables it. Only one function invites anyone.

### What the proofs take on trust
They trust Stet's store, files and sign-in, and the server's clock. They assume that no two objections get the same id, and that no two pictures have the same SHA-256. The rules are about changes, so rows that another release saved aren't checked again.

They can't tell whether a reviewer really works for the client, whether a mail was ever read, or whether a reviewer read a post before approving it.

## What's checked as it saves, but not proved
- No account is on both sides.
- No reviewer gets in on an invitation that's saved as ended.

## What's only tested
The tests check each of these, and no proof does.
- All that the page shows, including which posts are in "Your turn", and that it sends back the version and the objections that it showed.
- That a post's screen, the calendar, the lists and the record open for those who may see them. What's proved is that the server's reply is true if it gives one.
- Which groups have "Approve all", the order and the counts in its question, that it sends just the posts that the question showed, and that it mails nobody.
- The reason that "Approve all" gives for leaving a post out, and that the screen reports its reply.
- Which sent posts a month's calendar and a year's record have, which days a month's grid has, and that the calendar has no other drafts. The tests plan one for every day of 22 months.
- The order of the lists, and a draft's own screen.
- That a notice which goes in time makes its version told, and that a post which repeats nothing keeps its usual wait.
- That sending, editing, withdrawing, commenting and asking for a yes succeed, and save what was asked for. Changing a rule and disabling a reviewer are proved to save the right thing, but only tested to succeed.
- That a post can't be sent or edited while its client has no reviewer who can sign in.
- The reason that the history gives for a longer wait, and that a post's screen lists its whole history.
- That no other reply gives away a draft or another client's data.
- Which files are accepted as pictures, that they come back byte for byte, and that unused ones are deleted in time.
- That the editor waits for its uploads, warns of a repeat and brings back all of someone's unsaved work or none, and that a post's screen shows and downloads that version's pictures. A scene's pictures never load, so test/pictures.mjs checks loading, layout and downloads in Chromium, and that the deadline beside the title needs no scrolling.
- That disabling or demoting someone ends the right invitations, and no others. The tests compare drawn sequences of steps with a plain model.
- That one press saves or sends on a slow connection. test/slow_connection.mjs tries that in Chromium, with 600 ms of delay.
- What happens after races, lost replies, crashes and restarts.
- Who gets each mail, what it says, and that it's retried.
- That a notice which an earlier release queued is read as asking what it asked.

## Reading the code
Start with src/post.stet, which has a post's life as plain functions. src/state.stet is what's saved, src/rules.stet how that may change, and src/access.stet who may see it. Most other files in src/ export what the screens in site/src/ call, and share/ has what both need.
- **Repeats** are written three times on purpose. src/repeats.stet is the code, src/repeats_rule.stet is the store's rule, and src/repeats_spec.stet is the specification that both are proved against.
- **Notices** are worded in src/notifications.stet, queued and sent by src/outbox.stet, and judged as they go by src/delayed_notices.stet. src/notice.stet is what's saved of one.
- **Invitations** are sent and ended in src/invitations.stet.
- **Tests** are in the .tests files, each of which is named for the module or the feature that it tests. Their shared helpers are in src/helpers/, and test/ has the scripts.

While you change the code, `stet run --watch` serves the page at http://127.0.0.1:8081. A mail's link still says 8080, so change that to 8081 before you open it.

The page uses Stet's look, data table, diff view, dialogs, menus, toasts, tooltips, avatars, icons and uploads, and extra/sortable for a post's pictures. It leaves out extra/zoomable, since a link opens a picture at full size in the browser's own viewer, which zooms too. The calendar doesn't use extra/sortable, since dragging a post to another day would be an edit, and a slip of the hand shouldn't cancel an approval. The month is a grid of days with nothing to sort, so it isn't a data table. A plain select is enough for an agency's clients, so there's no combobox. "Approve all" asks in a `Dialog`, since `dialog.confirm` takes only text and can't show the posts.

## Putting it online
For a hosting service, run `stet release --verify --target x86_64-linux-gnu` and then `stet deploy docker`, which adds a Dockerfile and out/backup. Ship everything in out/, and give it these settings. `stet doc DEPLOY BACKUPS` has the rest.
- HOST=0.0.0.0 serves other machines, and PORT is 8080 by default. HOSTS lists the names that people call it by, separated by commas, such as notes.example.com or a router's nas.lan or nas.fritz.box. The server refuses any other, apart from an address or a local name such as localhost.
- STET_BEHIND_PROXY=https says that a proxy in front of it handles TLS. With no proxy, as on a local network, set it to `none`. Passwords and cookies then travel unencrypted. A proxy has to allow requests of a little over 5 MB, for pictures.
- DATA is the folder that it saves in, which has to be on a disk that lasts. After the first start, set DATA_THERE=1, so that it won't start empty if that disk is missing. Back it up with `out/backup --from FOLDER --to NEW_FOLDER`, and never with cp. The pictures are the store's own files, in DATA/blobs, which Stet's backups include. No test here runs out/backup, so restore one and open a picture before you rely on it.
- ADMIN_EMAIL and ADMIN_PASSWORD add an admin, whom clients see as ADMIN_NAME. Admins can demote or disable each other. Use an address that's yours, since its mail can reset the password. If no admin can sign in, a new address adds another.
- SMTP is the mail relay's HOST:PORT, and SMTP_LOGIN is user:password@HOST if it needs a login. MAIL_FROM is the sender's address, and SITE_URL is where a mail's links lead. Nobody can be invited without these.
