// The queue may hold notices that an earlier release saved.

const wants_yes = "This won't be published unless you approve it."
const promises_silence = "Unless you object by Thu 4 Mar at 09:00 UTC, this counts as approved."

test "an earlier release's notice keeps its words, and asks what they asked" {
  // The post's own title and text look like a notice's, and mustn't be taken for one.
  (title, body) = ("Needs your yes: Sale", "Rye, version 9:")
  quoted = "Offer for Instagram on 2027-03-10, version 12:\n\n{body}"
  (heading, text, silent_version, asks) = each<(Str, Text, Int?, Ask)>(
    ("Needs your yes", "{wants_yes}\n\n{quoted}", none, :yes(12)),
    ("Approved unless you object", "{promises_silence}\n\n{quoted}", 12, :silence(12)),
    ("Objection lifted", "Bo (bo@example.com) has approved this post.\n\n{quoted}", none, :nothing),
    ("Comment", "Maya wrote:\n\n{wants_yes}\n\n{quoted}", none, :nothing),
  )

  subject = "{heading}: {title}"
  saved = json.encode(NoticeV1 { subject, text, section: "posts", id: "7", silent_version })
  expect json.decode_saved<Notice>(saved)
    == Notice { subject, text, section: "posts", id: "7", asks }
}

test "what a notice asks is saved with it, however it's worded" (asks: Ask) {
  subject = each("Needs your yes: Sale", "Please look at Sale")
  notice = Notice { subject, text: "Sale, version 3:", section: "posts", id: "7", asks }
  expect json.decode_saved<Notice>(json.encode(notice)) == notice
}
