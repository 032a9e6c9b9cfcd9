// The tests behind `State.rules`. Each compares the data before a change with the data after it.
// They state who may do what by themselves, so that a slip in access.stet can't loosen them.
part of state

fn log_is_untouched(before: State, after: State) -> Bool {
  after.rates.all_changes(before.rates, (_, _, _) => false)
    and after.trains.all_changes(before.trains, (_, _, _) => false)
    and after.arrivals.all_changes(before.arrivals, (_, _, _) => false)
}

fn corrections_are_recorded(before: State, after: State, user_id: Str) -> Bool {
  after.arrivals.all_changes(before.arrivals, (_, old_row, new_row) => {
    previous = old_row else return true
    next = new_row else return false
    next.earlier == previous.entries()
      and next.latest.reason is not none
      and next.latest.logged.user_id == user_id
  })
}

// Only the rules can call this, since main.stet lists the functions that may look inside a claim.
fn inside(row: Private<Claim>) -> Claim {
  row.read(private_rows.read_as(row.owner)) else panic("it's read as its own owner")
}

fn claims_are_fixed(before: State, after: State) -> Bool {
  after.claims.all_changes(before.claims, (_, old_row, new_row) => {
    previous = old_row else return true
    next = new_row else return false
    (was, now) = (inside(previous), inside(next))
    was.status is :open
      and next.owner == previous.owner
      and now.journey == was.journey
      and now.made_at == was.made_at
  })
}

fn claims_are_in_the_right_hands(before: State, after: State, user_id: Str) -> Bool {
  after.claims.all_changes(before.claims, (_, _, new_row) => {
    row = new_row else return false
    match inside(row).status {
      :open | :withdrawn => row.owner == user_id
    }
  })
}
