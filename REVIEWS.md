# Reviews

## 8 January 2027, of a42325e
I found two small bugs. Neither is in "Approve all".

### What I tried
I ran the built server with a local mail relay and Chromium, and used scenes to move the clock.
- **Strangers:** a visitor, another client's reviewer and agency staff, each trying to read, approve, object, change a rule and fetch a picture. Inviting addresses that are taken, disabled, odd or international.
- **Approve all:** on a phone, with a double tap, with Back, and as the session ends. Two reviewers at once on 300 posts, against edits and objections, with the server killed midway. One call for 3,000 posts, repeated after a restart.
- **Old screens:** typing an objection while others edit, approve, publish or withdraw. Saving an editor after a colleague has edited the post or sent the draft.
- **Mail:** an outage, a restart with no mail settings, and a relay that refuses 200 mails to one reviewer with 421, 450, 452 or 550.
- **Odd text and dates:** markup, line endings, emoji and invisible characters in the editor, the history and the mail. The years 0 and 9999.
- **Size:** 12,000 posts, with which each of the agency's screens opened within a second. With 298 edits of a text of 1,100 lines, it took 4 s to get to the objection form.

### Bugs
In both, Fern Bakery's tips clear after 3 days, and Ann and Bo review for it.

**1. An objected text clears on silence if it's sent again in Turkish capitals.**
- Input: the agency sends a tip that says "Büyük indirim", and Ann objects. It then sends a new tip that says "BÜYÜK İNDİRİM", and three days pass. "Sıcak ekmek" and "SICAK EKMEK" do the same.
- Right answer: the second post needs a yes, as "HALF PRICE" does after "Half price". They differ only in case, which README.md and NOTES.md say is ignored, and "silence never clears a text … that was sent while that client's objection to it stood".
- What it did: the post counted down, and was published on "3 days of silence".

**2. A delayed notice says that silence will approve a post that has an objection.**
- Input: the relay is down, and the agency sends the tip "Rye". Bo objects from his calendar, and the agency edits it to "Spelt". An hour later the relay is back.
- Right answer: Ann's mail says that the post needs a yes, and quotes version 2. Only a yes can clear it now, and NOTES.md says: "If a post has come to need a yes by the time that a delayed notice goes, that notice says so, and has the latest version."
- What it did: Ann got "Needs your yes: Spelt", and after it "Approved unless you object: Rye". That quoted version 1, and said "Unless you object by Thu 4 Mar at 09:01 UTC, this counts as approved". Without the edit, it's her only mail. Nothing is wrongly published, but she's told that she needn't act on a post that's stuck until someone does.

### For the owner to decide
README.md or NOTES.md allows each of these. I tried each, and each could hurt a user.
1. **"Approve all" can approve what a colleague turned down, unseen.** One reviewer objected to "Half price", and the agency withdrew it and sent it again among 20 offers. In the other reviewer's question, its warning was 4,600 pixels down on a phone, with no hint at the top, and its picture hadn't loaded. One press cleared it, and the objector wasn't mailed. Should such a post come first, as an edited one does, or be left out? This bears on the open question in NOTES.md.
2. **A text that the client turned down can still go out on silence.** Should any of these need a yes?
   - Ann objects to version 1 and approves version 2. The agency then edits the post back to version 1's text.
   - A copy was sent before she objected.
   - The copy looks the same, but has a curly apostrophe, a zero-width space or the other form of an emoji.
3. **The agency can get round the client.** Is it enough that each of these leaves a trace?
   - It can withdraw an offer and send the same text as a tip, which clears on silence.
   - It can invite an address of its own, which can approve at once. The other reviewers are mailed.
   - It can disable Ann, send a tip that only Bo hears of, and enable her once it has cleared. No mail to her mentions that tip.
4. **One objection can end silence for a logo.** If a post with the client's logo is objected to and withdrawn, every later post with that file needs a yes, for good.
5. **A picture that nobody can see doesn't stop the clock.** A PNG that was cut short was accepted, and its tip counted down while the client's screen said "Picture 1 didn't load."
6. **A photo's hidden details go to the client,** such as where it was taken.
7. **Comments can use up a post's right to a yes.** After 299 of them it can't be approved, and has to be sent again.

## 8 January 2027, of 37765e1
A second review of the same code, which looked where the first didn't. I found three small bugs. None lets a post be published without its clearance.

### What I tried
I ran the built server with a local mail relay and Chromium, and used scenes to move the clock.
- **Unsaved work:** reloading, Back and Cancel in each editor, after adding, removing, moving or replacing a picture, or after a colleague's edit. Switching client, double clicks, Enter, and "Save draft" after a send whose reply was lost.
- **Accounts:** invitations that are repeated, disabled or outlive their sender, and 150 in a row. Old reset links, a disabled reviewer's open tab, two admins disabling each other, a request from another site, and a reviewer's address as ADMIN_EMAIL.
- **Upgrading** from fd4abbb, which is before pictures and the 12-hour rule, with mail queued and old tabs open. Going back to it is refused.
- **Damaged data:** a journal that's cut short, altered or missing, a picture's file cut short or missing, and two servers on one folder. The server refuses to start or to send that picture, except that it drops a journal's torn end and says so in its log.
- **Screens:** what the history shows for 14 kinds of edit. Searching, sorting and publishing in a table of 300 posts as it changes. Nine more tabs on one post, four time zones, odd addresses, odd numbers of days, and long names on a phone.
- **Not tried:** restoring a backup, which README.md says is untested. `stet deploy docker` can't write out/backup with this copy of Stet.

### Bugs
In each, Fern Bakery's tips clear after 3 days, and Ann reviews for it.

**1. After a reload or Back, the editor restores the new text but silently puts the old picture back.**
- Input: a sent tip says "Loaves £5", and has one picture. The writer opens Edit, presses Replace and chooses another file, and changes the text to "Loaves £4". They reload, or go to the calendar and press Back. Then they press "Send new version".
- Right answer: the editor says that the work wasn't kept, as it does if a picture was added, removed or moved. NOTES.md says: "Pictures that haven't been saved don't come back after a reload or Back. The editor then quotes the unsaved text, and doesn't refill its fields."
- What it did: it refilled "Loaves £4" beside the old picture, with no notice, so the edit looked as if it had survived. Version 2 went to the client with the new text and the old picture, and began counting down. A draft's editor refills in the same way. The preview does show the old picture, but a corrected one may look almost the same.

**2. A reviewer is told that nothing is waiting, if the calendar's address names another client.**
- Input: a tip is counting down. Ann opens `/?client=ID` with Tern Cycles' id, as she would if the agency sent her the wrong client's "Their calendar" link.
- Right answer: her own posts, or "There's nothing here", which another client's post gives.
- What it did: under "The calendar of Fern Bakery", it said "Nothing is waiting for you" and "Nothing is planned for this month". "Today" kept it so, and she has no filter to see or clear. Nothing of Tern's was shown.

**3. The history says "No changes" of an edit that cancelled a yes.**
- Input: Ann approves a tip that says "Rye". The writer opens Edit, presses Enter once at the end of the text, and sends it. Removing that line break gives the same entry.
- Right answer: the history shows the change, as it does with "Space added" for a space at the end, and "Blank line added" for two line breaks. NOTES.md says that it "shows what the latest five edits changed".
- What it did: the yes was cancelled, and the entry read "Maya edited it, and the wait began again", followed by "No changes".

### For the owner to decide
I tried each, and each could hurt a user. README.md or NOTES.md allows 2 to 4, and neither mentions the rest.
1. **An admin who has been disabled can get back in by an invitation that they sent earlier.** Al invited a second address of his as an admin called "Jo", and Maya then disabled him. His link still worked, Maya wasn't mailed, and "Jo" disabled her. The Team screen listed the invitation, but not who had sent it. A reviewer's invitation outlives its sender too. Should disabling someone end the invitations that they sent?
2. **After a handover, silence can count from someone who was never told.** A tip was mailed to Ann. Bo then joined, and Ann was disabled. The tip cleared and was published, though no mail to Bo mentioned it. Should a new reviewer be mailed what's counting down, as one who is enabled again is?
3. **"Always need a yes" doesn't stop a post that silence has cleared,** even one that's planned for weeks later. Ann chose it for tips, and a cleared tip was still published. Nor does it help that she could object, if the agency disables her first, which she isn't mailed about.
4. **An address that's invited for the wrong client is lost for good,** even if it never accepted. It stays in that client's list of reviewers, and inviting it for the right one says only that it "already has an account".
5. **Escape throws away an objection that's being typed** in a post that's open over the calendar. Nothing asks first or quotes the words, and the form is empty when it's opened again.
6. **A client may not see a picture or a text as its readers will.** On a transparent PNG, dark lettering almost vanishes in dark mode, and white lettering in light mode. Hebrew is laid out from left to right, so a sentence with an English word in it has its two halves swapped.
