// What a post is made of.
import time
import ./picture { Pictures }

pub table Kind | label: Str     | plural: Str     | example: Str {
  tip          | "Tip"          | "Tips"          | "Advice, how-tos and everyday know-how"
  story        | "Story"        | "Stories"       | "Your people, and life behind the scenes"
  testimonial  | "Testimonial"  | "Testimonials"  | "What customers have said about you"
  event        | "Event"        | "Events"        | "Invitations, with a date and a place"
  offer        | "Offer"        | "Offers"        | "Prices, discounts and giveaways"
  announcement | "Announcement" | "Announcements" | "Launches, changes and official news"
}

pub table Channel | label: Str {
  instagram       | "Instagram"
  facebook        | "Facebook"
  linkedin        | "LinkedIn"
  x               | "X"
  newsletter      | "Newsletter"
  blog            | "Blog"
}

// A form shows the message that follows each `where`.
pub type Title = Text
  where not it.is_blank() and it.char_count() <= 80, "Enter a title of up to 80 characters."

pub type Body = Text
  where not it.is_blank() and it.char_count() <= 2_200, "Write the post, in up to 2,200 characters."

// An objection's reason, or a comment.
pub type Remark = Text
  where not it.is_blank() and it.char_count() <= 1_000, "Write a few words, up to 1,000 characters."

// All that a client approves, so a change to any of it is an edit.
pub data Content {
  title: Title,
  body: Body,
  kind: Kind,
  channel: Channel,
  day: time.Date,
  pictures: Pictures = [],
}
