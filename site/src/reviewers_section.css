.reviewers { min-width: min(23rem, 100%) }

/* A client has to be able to read the whole address of anyone who can answer for them. */
small { white-space: normal; overflow-wrap: anywhere }
