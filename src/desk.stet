// The claims desk: everyone's claims, sorted into piles for the staff.
import fields
import text_search
import extra/data_table { Query, ServerPage }
import server/backend { Staff, User }
import ../share/arrival { StopKey, TrainStop }
import ../share/stages { Pile }
import ../share/tickets
import ./access
import ./account
import ./checks { Check }
import ./state { State }
import ./summaries { Summary, is_assessed, is_contradicted, summarize }

pub data DeskRow { summary: Summary, check: Check, is_contested: Bool }

pub DeskRow is fields.Fields

pub data Workload { ready: Int = 0, on_hold: Int = 0, waiting: Int = 0 }

export query workload(staff: Staff, db: State) -> Workload {
  user = access.claims_reader(staff)
  var counts = Workload {}
  for id in open_ids(db) {
    match summarize(db, user, id).stage.pile() {
      some(:ready) => counts.ready += 1
      some(:on_hold) => counts.on_hold += 1
      some(:waiting) => counts.waiting += 1
      else => {}
    }
  }

  counts
}

// Open claims are listed oldest first, so that they're answered in turn.
export query list(staff: Staff, db: State, pile: Pile, query: Query) -> ServerPage<DeskRow> {
  claim if succeeds and db.is_valid() {
    every row in result.rows { row.summary.is_true_of(db, User.of_staff(staff)) }
  }

  claim if succeeds {
    every row in result.rows { row.check == checks.check_of(db, row.summary.id) }
  }

  claim if succeeds and db.is_valid() {
    every row in result.rows { belongs_in(db, pile, row.summary.id) }
  }

  // The Ready tab offers a clerk nothing that the sales would stop them from paying.
  claim if succeeds and db.is_valid() and pile is :ready {
    every row in result.rows { row.check is not :contradicted }
  }

  user = access.claims_reader(staff)
  var ids = ids_in(db, user, pile)
  words = query.search_words()
  if not words.is_empty() { ids.retain(id => matches(db, user, id, words)) }
  page = query.page_of(ids)
  ServerPage { rows: page.rows.map(id => row_for(db, user, id)), total: page.total, query }
}

fn row_for(db: State, user: User, id: Str) -> DeskRow {
  claim if succeeds { result.summary.id == id }
  claim if succeeds and db.is_valid() { result.summary.is_true_of(db, user) }
  claim if succeeds { result.check == checks.check_of(db, result.summary.id) }

  summary = summarize(db, user, id)
  DeskRow {
    summary,
    check: checks.of(db, user, id).checked.check,
    is_contested: summary.stage.is_undecided()
      and db.claims.count_by(it => it.open_ticket, summary.ticket) > 1,
  }
}

spec fn belongs_in(db: State, pile: Pile, id: Str) -> Bool {
  match pile {
    :ready => is_assessed(db, id) and not is_contradicted(db, id)
    :on_hold => is_assessed(db, id) and is_contradicted(db, id)
    :waiting => summaries.is_undecided(db, id) and not is_assessed(db, id)
    :everything => db.claims.row(id) is not none
  }
}

// No undecided claim is lost between the three tabs or is in two, and they have no other claim.
pub proof fn each_undecided_claim_is_in_one_tab(db: State, id: Str) {
  spec tabs = [Pile.ready, Pile.on_hold, Pile.waiting]
  claim tabs.count(pile => belongs_in(db, pile, id))
    == if summaries.is_undecided(db, id) { 1 } else { 0 }
}

fn ids_in(db: State, user: User, pile: Pile) -> List<Text> {
  proved require access.may(user.role, :see_claims)
  claim if db.is_valid() { succeeds }
  claim if succeeds and db.is_valid() {
    every id: Text { result.has(id) == belongs_in(db, pile, id) }
  }

  if pile is :everything { return db.claims.all().reversed().keys() }
  open = open_ids(db)
  ids = open.filter(id => is_in(db, user, pile, id))
  prove if db.is_valid() { ids == open.filter(id => belongs_in(db, pile, id)) }
  ids
}

fn is_in(db: State, user: User, pile: Pile, id: Str) -> Bool {
  proved require access.may(user.role, :see_claims)
  claim if db.is_valid() and db.claims.row(id) is not none { succeeds }
  claim if succeeds and db.is_valid() { result == belongs_in(db, pile, id) }

  summarize(db, user, id).stage.pile() == pile or pile is :everything
}

// The next claim after this one that's ready for this clerk. After the newest comes the oldest.
export query next_ready(staff: Staff, db: State, shown_id: Text) -> Text? {
  claim if succeeds and db.is_valid() and result is some(id) { belongs_in(db, :ready, id) }

  user = access.claims_reader(staff)
  ids = open_ids(db)

  // Ids sort by age, so the shown claim has a place among these even once it has been decided.
  place = ids.partition_point(id => id < shown_id)
  for id in ids[place..] + ids[..place] {
    if id == shown_id { continue }
    summary = summarize(db, user, id)
    if summary.stage is :ready and summary.may_decide { return id }
  }

  none
}

pub data AwaitedArrival { stop: TrainStop, train: Text, claims: Int = 0 }

// The arrivals that claims are waiting for, earliest day first.
export query awaited_arrivals(staff: Staff, db: State) -> List<AwaitedArrival> {
  user = access.claims_reader(staff)
  var awaited = Map<StopKey, AwaitedArrival>()
  for id in open_ids(db) {
    summary = summarize(db, user, id)
    if summary.stage is not :waiting_for_time { continue }
    Summary { stop, train, .. } = summary
    awaited.get_or_insert(stop.key(), AwaitedArrival { stop, train }).claims += 1
  }

  awaited.values().sorted_by(it => it.stop.day)
}

// The oldest comes first. There may be too many for a request to hold all of their summaries, so
// look at one at a time.
fn open_ids(db: State) -> List<Text> {
  claim every id in result { db.claims.row(id) is not none }
  claim every id: Text {
    if summaries.is_undecided(db, id) { result.has(id) }
  }

  var ids = db.claims.all_by(it => it.open_ticket).keys()
  ids.sort()
  ids
}

fn matches(db: State, user: User, id: Str, words: [Text]) -> Bool {
  found = access.find_claim(db, user, id)
  journey = found.saved.journey
  text = "{account.name_of(db, found.passenger_id)} {journey.stop.station}"
  words.all(word => tickets.is_found_by(journey.ticket, word) or text_search.contains(text, word))
}
