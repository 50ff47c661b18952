# Notes

## Rules that must always hold
Who may see and do what:
- **Agency staff** see every client. Only they add clients, invite and disable reviewers, add pictures, and write, edit, withdraw and publish posts. An **admin** is staff who also manages the agency's team.
- **A reviewer** belongs to one client, and sees only that client's posts, rules and reviewers. They never see a draft. If they ask for a picture that wasn't sent to their client, they're refused as if it didn't exist.
- Only a client's own reviewers set its rules, approve its posts, whether one or many, object to them, or lift an objection. No account is ever on both sides.
- A visitor sees nothing. Everyone joins by invitation, and nobody gets in on one whose sender has lost the right to send it.
- Whatever is signed carries the name of whoever really did it, and the time when they did. Nobody is renamed once they've accepted their invitation.
- No client or reviewer is ever removed.

Clearing a post:
- A post is marked published only while it's cleared: the client said yes to this version, or stayed silent for its whole waiting period.
- A post with a standing objection is never marked published, even from an old screen.
- Only the client's yes lifts an objection, and only one that was on their screen. "Approve all" lifts none.
- Nobody approves or publishes a version that wasn't on their screen. A page from before there were pictures has to be reloaded first.
- Editing a post cancels its approval and restarts its waiting period. Nothing else cancels a yes, apart from an objection.

Silence:
- Silence never clears a post that needs a yes.
- Silence never clears a version whose notice went to no reviewer within 12 hours.
- Silence never clears a text or a picture that was sent while that client's objection to it stood, whatever the text's capitals.
- No mail says that silence will approve a version that's objected to, replaced or withdrawn as it goes.
- Without a yes, a post waits at least as long as the client's rule said when it was sent or last edited.
- Only the client can shorten a waiting period, and that affects only later posts. The period of a post that has been sent never gets shorter.
- A stricter rule, or the loss of a client's last reviewer, reaches each post that's counting down, and none that's already cleared.

The record:
- A post that has been sent is never deleted or moved to another client. Once it's published or withdrawn, it never changes.
- A sent version's pictures never change, and are kept for good. What the agency downloads for a cleared or published post is exactly what the client was sent in that version.
- Every change to a post is in its history, which says only what happened, and is never rewritten. Only the agency and the post's own client add to it. What happens by itself has no entry: a notice going, or time running out.

## Other rules that a user would notice
Waiting:
- The kinds are tip, story, testimonial, event, offer and announcement. The agency chooses a post's kind. Only the client can catch an offer that's called a tip, so the mail about each version gives its kind.
- A waiting period is 1 to 90 days. A day is 24 hours, and weekends count. Times are shown in the reader's time zone, and mail gives them in UTC.
- An edited post isn't a "later post". An edit restarts the longer of the post's own waiting period and the client's current one for its kind. A draft counts from the moment it's sent.
- A post can't be planned for a day that has passed everywhere on Earth. Otherwise the planned day is only a plan: it doesn't clear a post, or keep a cleared one from being published. The record goes by the year that a post was planned for.

When a post comes to need a yes:
- **The agency asks for one.** It can do that for any one post.
- **Nobody could speak.** A post can't be sent or edited while its client has no reviewer who can sign in. If the last one is disabled, the posts that are counting down need a yes from then on.
- **Nobody was told.** A version that's still counting down 12 hours after it was sent or edited needs a yes, unless the relay has taken its notice for at least one reviewer, even if the server was down at that moment. No later mail, edit or answer brings silence back, and the post's screen says why. A version that was approved or objected to by then wasn't counting down, so the next edit gets its own 12 hours. Once a notice has gone in time, no outage stops the clock.
- **It's a repeat.** A post that's sent or edited needs a yes if its text or any of its pictures matches any version of another of that client's posts that has a standing objection, even a withdrawn one. Texts are compared ignoring case and all white space, with I, İ, ı and i as one letter, and pictures by their bytes. Lifting the objection later doesn't bring silence back. The post's screen says why, and the editor warns beforehand, in place of forecasting a deadline. If both match, they name the text. While the editor can't reach the server to check, it says so and forecasts nothing.

Answering:
- A client can object until the post is marked published, even after a yes or after the period has run out. An objection needs a reason, and counts even if it comes from an old screen. Each reviewer may have ten standing against a post.
- An objection stands, through any number of edits, until the client approves the post. Any of a client's reviewers speaks for it, so one's yes lifts a colleague's objection.
- A comment is neither a yes nor an objection, and doesn't stop the clock.
- In a reviewer's "Your turn", "Waiting for your yes" and "Approved unless you object" each have "Approve all" while they have two or more posts. It covers that group alone, in every month. Each post gets an ordinary yes, with its own entry in its history, even if silence has cleared it meanwhile.
- "Approve all" asks once, and covers just the posts that it shows, as they were when it was pressed, with their texts and small pictures that load as they're scrolled to. Nobody has to scroll through them to confirm. Repeats come first, and then any that have been edited, the latest on top. Each says so, and the top of the question counts both sorts. A post that's both is in both counts.
- "Approve all" leaves out a post that has since been edited, objected to, approved, published or withdrawn, or whose history is full, and approves the rest. Once the server has answered, the screen says how many were approved, and names each other one with the reason.

Writing:
- A change to the title, text, kind, channel, planned day or pictures is an edit, including their order and descriptions. Saving a post unchanged isn't, nor is uploading the same bytes again. File names aren't kept.
- A draft or a post may have the same picture twice, and each has a description of up to 300 characters or none. Replacing a picture keeps its place and its description.
- One press of the editor's button saves or sends, however soon it follows the last key, and even if the warning of a repeat hasn't come yet. The exception is while a picture is uploading, has failed or was refused, until it arrives or the writer removes it.
- After a reload or Back, the editor refills its fields, unless a picture has been added, removed, moved or replaced since it opened, or its last press was a "Send to" that was refused. It then brings nothing back, and quotes any unsaved text.
- A picture that no draft or version uses is deleted within two days. An upload is kept for at least 36 hours, and an editor that's saved after it has gone is told which picture to upload again.

Screens:
- A post's screen has its status beside its title, with the deadline if it's counting down. It shows the pictures whole and in order, ahead of the buttons, and says so in the place of one that doesn't load. The agency can download them at any stage.
- The calendar, "Your turn", the lists, the record and each mail that quotes a post say how many pictures it has, if it has any. None of them loads or attaches one.
- The history shows what the latest five edits changed, and an earlier one's changes on request. It shows the pictures before and after an edit that changed them, and otherwise says that they stayed the same.
- Once a post's history has 300 entries, it takes no more comments, edits or approvals. It can still be objected to, withdrawn, or published if it's cleared.

People:
- The agency invites the reviewers, and no colleague confirms one, since that would lock out a client whose only reviewer has left. So the agency could invite an address of its own, which can approve, lift an objection and shorten a rule at once. The client sees every reviewer and who invited them.
- An invitation's sender is whoever sent its latest link. For a reviewer who was invited before senders were saved, it's whoever first invited them.
- Disabling someone on the agency's team ends each unaccepted invitation that they sent, and demoting an admin ends those for the team. Undoing either revives none, and nor does a password reset. A link that's still waiting to go is dropped. Someone who was invited to the team then leaves the Team screen, and their address is free. A reviewer can be invited again for the same client.
- An address that was invited for the wrong client can be disabled, but never invited for the right one.
- A name can be corrected until its owner accepts their invitation, by inviting them again. Two people can have the same name, so a post's history and a client's rules show each reviewer's address too. Clients aren't shown the agency's addresses.
- A client can be renamed, which renames it in the record too, and leaves no trace.

Notices:
- Each of these causes one mail to each of its readers, and nothing else causes a notice. Nobody is mailed about what they did themselves, and a reviewer is only mailed if they can sign in.

  | When | Who is mailed |
  |-|-|
  | A post is sent or edited | The reviewers |
  | The agency asks for a yes on a post that's counting down or cleared by silence | The reviewers, with "Needs your yes" |
  | The client objects | Whoever sent the post's latest version |
  | Someone comments | Whoever sent the post's latest version, and the reviewers |
  | A yes lifts objections | Each reviewer who made one, with the post and the approver's name and address |
  | A reviewer shortens a rule, or stops requiring a yes | The reviewers, with that one's name and address, the kind, and the old and new rule |
  | A new reviewer is invited | The reviewers |
  | A reviewer is enabled again | That reviewer, with every reviewer's address, and again for each post that's counting down |
  | A version's 12 hours run out while the relay is taking its notice | That reviewer, with "Needs your yes" |

- A notice is tried until the relay takes it, and is judged as it goes.
  - One for a disabled reviewer is dropped, and one for someone who has left the agency goes to its admins.
  - One that asks for an answer is dropped if its post has been withdrawn or published, or if a newer version is counting down or cleared.
  - Otherwise, one that asks for an answer says "Needs your yes" and has the latest version if the post has a standing objection, or if it promised silence and the post has come to need a yes.
