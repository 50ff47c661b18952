# Approved Unless You Object

An approval calendar for a marketing agency and its clients, written in Stet. Each client decides which kinds of post may go ahead after some days of silence, and which always need a yes. They approve or object from their own calendar. The agency sees what's cleared, on what grounds and from when, and marks it published by hand. Both sides share each post's history and a record of what went out. Posts are text only.

NOTES.md has the rules, and the choices that were made where SPEC.md is silent.

## Trying it

    ADMIN_NAME=Maya ADMIN_EMAIL=maya@example.com ADMIN_PASSWORD=choose-your-own stet run --watch

That needs Node 22.15 or later. Open http://127.0.0.1:8081, sign in, add a client and invite a reviewer. The mail is printed, so open its link in a private window to be the client.

    stet prove    # proves the rules
    stet test     # runs the tests, and with --scripts also opens the built page in Chromium

## What's proved
These hold for every change that the server can save, and are checked again as it saves (src/rules.stet):
- A post with a standing objection is never marked published.
- Only the agency marks a post published, and only once that version has the client's yes, or its whole waiting period has passed.
- A new or edited post has no approval. Its wait starts then, and is at least what the client's rule for its kind says.
- The waiting period of a post that has been sent never gets shorter.
- Only a client's own reviewers change its rules, approve, object or lift an objection. Only the agency adds clients and reviewers, and writes drafts and posts.
- A post that has been sent is never deleted or moved to another client, and never changes once it's published or withdrawn.
- Every change to a post adds to its history, and no entry is changed or removed. That the entry says the right thing is only tested.

These are proved of the functions that decide (src/post.stet and src/access.stet). That the exports call them and save the result is only tested:
- Until a post is published or withdrawn, it can always be objected to, and can be published whenever it's cleared.
- If nobody acts, a post clears at its deadline and no sooner. An edit never makes it clear sooner, unless the server's clock is set back.
- A client's saved post or history can be opened only for the agency or that client's reviewers. This doesn't cover copies, such as mail.

The proofs trust Stet's store, its sign-in and the server's clock. They can't tell whether a reviewer really works for the client.

## What's only tested
- Nobody approves or publishes a version that they haven't seen.
- No reply gives away a draft or another client's data, and no account is on both sides.
- A stricter rule, or the loss of the last reviewer, reaches the posts that are counting down.
- Races, lost replies, crashes and restarts.
- The mail, and all that the page shows.

## Reading the code
Start with src/post.stet, which has a post's life as plain functions. src/state.stet is what's saved, src/rules.stet how that may change, and src/access.stet who may see it. Most other files in src/ export what the screens in site/src/ call, and share/ has what both need.

The page uses Stet's look, data table, diff view, dialogs, menus, toasts, tooltips, avatars and icons. It leaves out extra/sortable, since dragging a post to another day would be an edit, and a slip of the hand shouldn't cancel an approval. The month is a grid of days with nothing to sort, so it isn't a data table. A plain select is enough for an agency's clients, so there's no combobox.

## Putting it online
For a hosting service, run `stet release --verify --target x86_64-linux-gnu` and then `stet deploy docker`, which adds a Dockerfile and out/backup. Ship everything in out/, and give it these settings. `stet doc DEPLOY BACKUPS` has the rest.
- HOST=0.0.0.0 serves other machines, and PORT is 8080 by default. HOSTS lists the names that people call it by, separated by commas, such as notes.example.com or a router's nas.lan or nas.fritz.box. The server refuses any other, apart from an address or a local name such as localhost.
- STET_BEHIND_PROXY=https says that a proxy in front of it handles TLS. With no proxy, as on a local network, set it to `none`. Passwords and cookies then travel unencrypted.
- DATA is the folder that it saves in, which has to be on a disk that lasts. After the first start, set DATA_THERE=1, so that it won't start empty if that disk is missing. Back it up with `out/backup --from FOLDER --to NEW_FOLDER`, and never with cp.
- ADMIN_EMAIL and ADMIN_PASSWORD add an admin, whom clients see as ADMIN_NAME. Admins can demote or disable each other. Use an address that's yours, since its mail can reset the password. If no admin can sign in, a new address adds another.
- SMTP is the mail relay's HOST:PORT, and SMTP_LOGIN is user:password@HOST if it needs a login. MAIL_FROM is the sender's address, and SITE_URL is where a mail's links lead. Nobody can be invited without these.
