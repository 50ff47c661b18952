// What a post is made of.

pub table Kind | label: Str     | plural: Str     | example: Str {
  tip          | "Tip"          | "Tips"          | "Advice, how-tos and everyday know-how"
  story        | "Story"        | "Stories"       | "Your people, and life behind the scenes"
  testimonial  | "Testimonial"  | "Testimonials"  | "What customers have said about you"
  event        | "Event"        | "Events"        | "Invitations, with a date and a place"
  offer        | "Offer"        | "Offers"        | "Prices, discounts and giveaways"
  announcement | "Announcement" | "Announcements" | "Launches, changes and official news"
}
