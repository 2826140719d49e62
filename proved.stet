// The rules in NOTES.md, as laws about any pages. Users cannot import this file.
//
// Each law is under its rule's number in laws/. A rule that's about one call is claimed on that
// call in src/, and the lemmas for both are in src/proofs/.
//
//   Rule  Topic              Laws                      Claims on
//   1     Deleting           laws/combining.stet       Feed.add
//   2     The newest page    laws/combining.stet       Feed.add, Feed.of
//   3     Holes              laws/combining.stet       Feed.holes
//   4     Any order          laws/combining.stet
//   5     The list                                     Feed.rows
//   6     Refused pages                                Feed.add
//   7     Stale keys                                   Feed.stale_ranges
//   8     Requests           laws/requests.stet        Feed.next_requests
//   9     Answers            laws/requests.stet        Request.page
//   10    Later messages     laws/later_messages.stet  Request.page
//   11    Rebuilding         laws/saving.stet
//   12    The saved list     laws/saving.stet          Feed.to_pages
//
// They all rest on laws/ranges.stet, which says which keys a range has.
// Rule 13 is left to the scripts in test/ and slow/, and rule 14 to the `must` in patchwork.stet.
part laws/combining, laws/later_messages, laws/ranges, laws/requests, laws/saving

import ./patchwork { Edge, Feed, FeedKey, Item, Page, PageError, Range, Request }
import ./src/feed as feeds {
  Query, a_due_key_is_wanted, a_request_overlaps_no_page, a_request_stops_below_the_last_hole,
  is_in_last_hole, is_present_if_a_newest_page_lists, rebuilding_loses_nothing, reflections_agree,
  reflects_in_any_order, reflects_one_more, same_rows, when_a_request_runs_to_the_end,
}
