# Reviews

## 8 January 2027, of a42325e
I found two small bugs. Neither is in "Approve all".

### What I tried
I ran the built server with a local mail relay and Chromium, and used scenes to move the clock.
- **Strangers:** a visitor, another client's reviewer and agency staff, each trying to read, approve, object, change a rule and fetch a picture. Inviting addresses that are taken, disabled, odd or international.
- **Approve all:** on a phone, with a double tap, with Back, and as the session ends. Two reviewers at once on 300 posts, against edits and objections, with the server killed midway. One call for 3,000 posts, repeated after a restart.
- **Old screens:** typing an objection while others edit, approve, publish or withdraw. Saving an editor after a colleague has edited the post or sent the draft.
- **Mail:** an outage, a restart with no mail settings, and a relay that refuses 200 mails to one reviewer with 421, 450, 452 or 550.
- **Odd text and dates:** markup, line endings, emoji and invisible characters in the editor, the history and the mail. The years 0 and 9999.
- **Size:** 12,000 posts, with which each of the agency's screens opened within a second. With 298 edits of a text of 1,100 lines, it took 4 s to get to the objection form.

### Bugs
In both, Fern Bakery's tips clear after 3 days, and Ann and Bo review for it.

**1. An objected text clears on silence if it's sent again in Turkish capitals.**
- Input: the agency sends a tip that says "Büyük indirim", and Ann objects. It then sends a new tip that says "BÜYÜK İNDİRİM", and three days pass. "Sıcak ekmek" and "SICAK EKMEK" do the same.
- Right answer: the second post needs a yes, as "HALF PRICE" does after "Half price". They differ only in case, which README.md and NOTES.md say is ignored, and "silence never clears a text … that was sent while that client's objection to it stood".
- What it did: the post counted down, and was published on "3 days of silence".

**2. A delayed notice says that silence will approve a post that has an objection.**
- Input: the relay is down, and the agency sends the tip "Rye". Bo objects from his calendar, and the agency edits it to "Spelt". An hour later the relay is back.
- Right answer: Ann's mail says that the post needs a yes, and quotes version 2. Only a yes can clear it now, and NOTES.md says: "If a post has come to need a yes by the time that a delayed notice goes, that notice says so, and has the latest version."
- What it did: Ann got "Needs your yes: Spelt", and after it "Approved unless you object: Rye". That quoted version 1, and said "Unless you object by Thu 4 Mar at 09:01 UTC, this counts as approved". Without the edit, it's her only mail. Nothing is wrongly published, but she's told that she needn't act on a post that's stuck until someone does.

### For the owner to decide
README.md or NOTES.md allows each of these. I tried each, and each could hurt a user.
1. **"Approve all" can approve what a colleague turned down, unseen.** One reviewer objected to "Half price", and the agency withdrew it and sent it again among 20 offers. In the other reviewer's question, its warning was 4,600 pixels down on a phone, with no hint at the top, and its picture hadn't loaded. One press cleared it, and the objector wasn't mailed. Should such a post come first, as an edited one does, or be left out? This bears on the open question in NOTES.md.
2. **A text that the client turned down can still go out on silence.** Should any of these need a yes?
   - Ann objects to version 1 and approves version 2. The agency then edits the post back to version 1's text.
   - A copy was sent before she objected.
   - The copy looks the same, but has a curly apostrophe, a zero-width space or the other form of an emoji.
3. **The agency can get round the client.** Is it enough that each of these leaves a trace?
   - It can withdraw an offer and send the same text as a tip, which clears on silence.
   - It can invite an address of its own, which can approve at once. The other reviewers are mailed.
   - It can disable Ann, send a tip that only Bo hears of, and enable her once it has cleared. No mail to her mentions that tip.
4. **One objection can end silence for a logo.** If a post with the client's logo is objected to and withdrawn, every later post with that file needs a yes, for good.
5. **A picture that nobody can see doesn't stop the clock.** A PNG that was cut short was accepted, and its tip counted down while the client's screen said "Picture 1 didn't load."
6. **A photo's hidden details go to the client,** such as where it was taken.
7. **Comments can use up a post's right to a yes.** After 299 of them it can't be approved, and has to be sent again.
