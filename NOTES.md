# Notes

## Open questions about the spec
- Is the sender of an older reviewer's invitation known? Earlier releases saved who first invited them, but not who sent a later link. We've taken the first as its sender, as the client's list does, since ending a good link only costs a new invitation.

## Rules that must always hold
Who may see and do what:
- **Agency staff** see every client. Only they add clients, invite and disable reviewers, and write, edit, withdraw and publish posts. An **admin** is staff who also manages the agency's team.
- **A reviewer** belongs to one client, and sees only that client's posts, rules and reviewers. They never see a draft.
- Only a client's own reviewers set its rules, approve its posts, whether one or many, object to them, or lift an objection. No account is ever on both sides.
- Only the agency adds pictures. Nobody outside it gets a picture that wasn't sent to their own client, and is refused as if it didn't exist.
- A visitor sees nothing. Everyone joins by invitation.
- Nobody gets in on an invitation whose sender has lost the right to send it.
- Whatever is signed carries the name of whoever really did it, and the time when they did. Nobody is renamed once they've accepted their invitation.
- No client or reviewer is ever removed.

Posts:
- A post is marked published only while it's cleared: the client said yes to this version, or stayed silent for its whole waiting period.
- Silence never clears a post that needs a yes.
- Silence never clears a version whose notice went to no reviewer within 12 hours.
- Silence never clears a text or a picture that was sent while that client's objection to it stood, whatever the text's capitals.
- No mail says that silence will approve a version that's objected to, replaced or withdrawn as it goes.
- A post with a standing objection is never marked published, even from an old screen.
- Only the client's yes lifts an objection, and only one that was on their screen. "Approve all" lifts none.
- Editing a post cancels its approval and restarts its waiting period. Nothing else cancels a yes, apart from an objection.
- Without a yes, a post waits at least as long as the client's rule said when it was sent or last edited.
- Only the client can shorten a waiting period, and that affects only later posts. The period of a post that has been sent never gets shorter.
- A stricter rule, or the loss of a client's last reviewer, reaches each post that's counting down, and none that's already cleared.
- Nobody approves or publishes a version that wasn't on their screen. A page from before there were pictures has to be reloaded first.
- A sent version's pictures never change, and are kept for good. What the agency downloads for a cleared or published post is exactly what the client was sent in that version.
- A post that has been sent is never deleted or moved to another client. Once it's published or withdrawn, it never changes.
- Every change to a post is in its history, which says only what happened, and is never rewritten. Only the agency and the post's own client add to it. What happens by itself has no entry: a notice going, or time running out.

## Other rules that a user would notice
- The kinds are tip, story, testimonial, event, offer and announcement. Each needs a yes until the client says otherwise.
- The agency chooses a post's kind. Only the client can catch an offer that's called a tip, so the mail about each version gives its kind.
- The agency can't change a client's rules at all. It can make one post need a yes.
- A waiting period is 1 to 90 days. A day is 24 hours, and weekends count. Times are shown in the reader's time zone, and mail gives them in UTC.
- A client can object until the post is marked published, even after a yes or after the period has run out. An objection needs a reason, and counts even if it comes from an old screen. Each reviewer may have ten standing against a post.
- An objection stands, through any number of edits, until the client approves the post.
- Any of a client's reviewers speaks for it, so one's yes lifts a colleague's objection.
- In a reviewer's "Your turn", "Waiting for your yes" and "Approved unless you object" each have "Approve all" while they have two or more posts. It covers that group alone, in every month. Each post gets an ordinary yes, with its own entry in its history, and nobody is emailed.
- "Approve all" asks once, and shows the posts as they were when it was pressed, with their texts and small pictures that load as they're scrolled to. Nobody has to scroll through them to confirm. Any that need a yes for having repeated an objected text or picture come first, and then any that have been edited, the latest on top. Each says so, and the top of the question counts both sorts. A post that's both is in both counts. A post that arrives while it's asking isn't covered.
- "Approve all" leaves out a post that has since been edited, objected to, approved, published or withdrawn, or whose history is full, and approves the rest. Once the server has answered, the screen says how many were approved, and names each other one with the reason. A post that silence has cleared meanwhile still gets the yes.
- A change to the title, text, kind, channel, planned day or pictures is an edit, including their order and descriptions. Saving a post unchanged isn't, nor is uploading the same bytes again. File names aren't kept.
- A draft or a post may have up to ten pictures, and the same one twice. Each is a JPEG or a PNG of up to 5,000,000 bytes, with a description of up to 300 characters or none.
- One press of the editor's button saves or sends, however soon it follows the last key, and even if the warning of a repeat hasn't come yet. Such a repeat still needs a yes.
- The editor doesn't save or send while a picture is uploading, has failed or was refused, until it arrives or the writer removes it. Replacing a picture keeps its place and its description.
- Unsaved changes to the pictures don't come back after a reload or Back. If one has been added, removed, moved or replaced since the editor opened, it quotes any unsaved text, and doesn't refill its fields. Otherwise it refills them.
- A picture that no draft or version uses is deleted within two days. An upload is kept for at least 36 hours, and an editor that's saved after it has gone is told which picture to upload again.
- A post's screen has its status beside its title, with the deadline if it's counting down.
- A post's screen shows its pictures whole and in order, ahead of the buttons, and says so in the place of one that doesn't load. That doesn't stop a yes, or the clock. The agency can download them at any stage.
- The calendar, "Your turn", the lists, the record and each mail that quotes a post say how many pictures it has, if it has any. None of them loads or attaches one.
- An edited post isn't a "later post". An edit restarts the longer of the post's own waiting period and the client's current one for its kind. A draft counts from the moment it's sent.
- A comment is neither a yes nor an objection, and doesn't stop the clock.
- Once a post's history has 300 entries, it takes no more comments, edits or approvals. It can still be objected to, withdrawn, or published if it's cleared.
- The history shows what the latest five edits changed, and an earlier one's changes on request. It shows the pictures before and after an edit that changed them, and otherwise says that they stayed the same.
- The agency invites the reviewers, and no colleague confirms one, since that would lock out a client whose only reviewer has left. So the agency could invite an address of its own, which can approve, lift an objection and shorten a rule at once. The client sees every reviewer and who invited them, and those who can sign in are emailed about each new one.
- Disabling someone on the agency's team ends each unaccepted invitation whose latest link they sent, and demoting an admin ends those for the team. Undoing either revives none, and nor does a password reset. Nobody is emailed, and a link that's still waiting to go is dropped.
- When an invitation for the team ends, that person leaves the Team screen, and their address is free. A reviewer stays in the client's list as "Invited", as if the link had expired, and can be invited again for the same client.
- An invitation for the team from before senders were saved doesn't end with its sender. Nor does any whose sender was already disabled by then. They expire within a week.
- A name can be corrected until its owner accepts their invitation, by inviting them again. Two people can have the same name, so a post's history and a client's rules show each reviewer's address too. Clients aren't shown the agency's addresses.
- A client can be renamed, which renames it in the record too, and leaves no trace. An address that was invited for the wrong client can be disabled, but never invited for the right one.
- Silence needs someone who could speak. A post can't be sent or edited while its client has no reviewer who can sign in. If the last one is disabled, the posts that are counting down need a yes from then on. One that's already cleared can still be published, and nobody is emailed when a reviewer is disabled.
- A version that's still counting down 12 hours after it was sent or edited needs a yes, unless the relay has taken its notice for at least one reviewer, even if the server was down at that moment. No later mail, edit or answer brings silence back, and the post's screen says why. A version that was approved or objected to by then wasn't counting down, so the next edit gets its own 12 hours.
- A delayed notice that asks for an answer is dropped if its post has been withdrawn or published, or if a newer version is counting down or cleared. Otherwise it says "Needs your yes" and has the latest version if the post has a standing objection, or if it promised silence and the post has come to need a yes. So two versions' notices can arrive as the same mail. Any other notice goes as it was written.
- A post that's sent or edited needs a yes if its text or any of its pictures matches any version of another of that client's posts that has a standing objection, even a withdrawn one, whose objection can never be lifted. Texts are compared ignoring case and all white space, with I, İ, ı and i as one letter, and pictures by their bytes. Lifting the objection later doesn't bring silence back. The post's screen says why, and the editor warns beforehand, in place of forecasting a deadline. If both match, they name the text. While the editor can't reach the server to check, it says so and forecasts nothing.
- A post can't be planned for a day that has passed everywhere on Earth. Otherwise the planned day is only a plan: it doesn't clear a post, or keep a cleared one from being published.
- Reviewers are emailed when a post is sent or edited, whoever sent its latest version when the client objects, and all of them about a comment.
- When a yes lifts other reviewers' objections, each of them gets one mail, with the post and the approver's name and address.
- When a reviewer shortens a rule, or stops requiring a yes, each other reviewer gets one mail, with their name and address, the kind, and the old and new rule.
- When the agency asks for a yes on a post that's counting down or cleared by silence, each reviewer gets one "Needs your yes" mail.
- Only reviewers who can sign in are mailed. One who is enabled again is emailed the address of every reviewer, and each post that's counting down. One who has just joined finds the earlier posts on their calendar.
- A notice is tried until the relay takes it. One for a disabled reviewer is dropped, and one for someone who has left the agency goes to its admins.
- The record goes by the year that a post was planned for.
