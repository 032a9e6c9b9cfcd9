// Where a claim has got to, and which of the desk's tabs that puts it in.

pub type Stage =
  | waiting_for_time
  | waiting_for_rates
  | ready
  | on_hold
  | settled
  | owed_more
  | top_up_on_hold
  | duplicate
  | rejected
  | withdrawn

// The desk's tabs. Every claim is in the last.
pub type Pile = ready | on_hold | waiting | everything

// The tab in which a claim waits to be decided, or none if it no longer does.
pub table Stage.pile(self) -> Pile? {
  :waiting_for_time or :waiting_for_rates   => :waiting
  :ready                                    => :ready
  :on_hold                                  => :on_hold
  :settled or :owed_more or :top_up_on_hold => none
  :duplicate or :rejected or :withdrawn     => none
}

pub fn Stage.is_undecided(self) -> Bool { @pile() is not none }
