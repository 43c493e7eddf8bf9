// Decides when to stop asking the API for links' levels.
//
// When many links in a row find the API unavailable, it may be down, and retrying for each of
// thousands more would take a day. But they may just be one dead site's radios, which are listed
// together, so a link from the far end of the list is tried before giving up.

const max_in_a_row = 10

pub type Patience =
  | asking(lost_in_a_row: Size)
  | last_chance  // The next link is taken from the far end of the list.
  | given_up     // Only links that need no request are audited.

// What one link's turn showed of the API. An answer counts even if it can't be used.
pub type Contact = not_tried | answered | unavailable

pub table Patience.after(self, contact: Contact) -> Patience {
  :given_up    | _            => :given_up
  :last_chance | :unavailable => :given_up
  :last_chance | :not_tried   => :last_chance
  :asking(n)   | :unavailable => if n + 1 < max_in_a_row { :asking(n + 1) } else { :last_chance }
  _            | _            => :asking(0)
}
