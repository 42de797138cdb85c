// One move of the search in repairing.stet: an exam is placed again, then each that it displaces,
// and so on until none is waiting. In the literature, this is an ejection chain.
import random { Rng }
import ./draft { Draft }
import ./homes { Offer }
import ./seating { Sitting }
import ./session { ExamId, PeriodId, RoomId, SiteId }

// These were tuned on made-up revisions. With no odds of 0 or 1, any plan can come up.
const odds_of_company = 0.3       // One more troubled exam starts along with the first.
const odds_of_insisting = 0.6     // The first exam goes home, whatever that displaces.
const odds_of_going_on = 0.93     // The next exam may still displace others.
const odds_of_any_period = 0.03   // An exam pays no heed to the periods' prices.
const odds_of_taking_rooms = 0.7  // It takes rooms from others, where it could look elsewhere.
const odds_of_home_site = 0.6     // It takes them at its kept site first.
const odds_of_making_do = 0.2     // It stops taking them, though more could keep their rooms.
const odds_of_odd_seats = 0.15    // It passes over its best seats.

// An exam that passes over its best seats looks among a random few first.
const odds_of_a_spare_few = 0.5   // They're drawn from the spare seats, and not from all free ones.
const odds_of_just_the_few = 0.3  // It passes over its kept seats too, unless they're among them.

// A period's price counts each displaced exam's kept papers, and these shares of its size and
// detour.
const price_of_size = 0.1
const price_of_detour = 0.85

// A detour moves this far toward each new estimate, which is at most this much for each student.
const learning_rate = 0.2
const longest_detour = 10.0

// Where an exam was before the chain began.
data Origin { exam: ExamId, period: PeriodId?, sitting: Sitting? }

// What a chain adds to the stake that's left out, and to the kept papers that are out of their
// periods. A gain is negative.
data Cost { stake: Int, moved: Int }

// The most that a chain may cost.
pub type Limit =
  | stake(Int)  // It may leave out this much more, and move any number of papers.
  | moved(Int)  // It may leave out no more, and move this many papers unless it leaves out less.

fn Limit.allows(self, cost: Cost) -> Bool {
  match self {
    :stake(most) => cost.stake <= most
    :moved(most) => cost.stake < 0 or (cost.stake == 0 and cost.moved <= most)
  }
}

pub type Chain {
  loyalty: F64,  // What a kept paper counts for in a price, from 0 to 1.
  origins: List<Origin> = [],
  waiting: List<ExamId> = [],
  settled: List<ExamId> = [],  // These have had their turn, and can't be displaced again.

  // What each exam's cheapest other period has lately cost. Many exams have none that's free, and
  // this steers later chains away from displacing those.
  detours: SideTable<ExamId, F64>,

  pub readonly steps: Int = 0,  // How many exams have had a turn, over all runs.
}

pub fn Chain.new(draft: Draft, loyalty: F64) -> Chain {
  Chain { loyalty, detours: SideTable<ExamId, F64>.filled(draft.session.exams, 0.0) }
}

// Places `first` again, with all that follows from that. `troubled` are the exams that may gain by
// it. Returns false, with the draft half done, as soon as it's over the limit.
pub fn Chain.run(
  edit self,
  edit draft: Draft,
  first: ExamId,
  troubled: [ExamId],
  limit: Limit,
  edit rng: Rng,
) -> Bool {
  @origins.clear()
  @waiting.clear()
  @settled.clear()
  @lift(edit draft, first)
  while rng.chance(odds_of_company) { @lift(edit draft, rng.choice(troubled) else break) }
  var next = first, may_displace = true
  loop {
    @place(edit draft, next, may_displace, edit rng)
    @waiting.retain(exam => exam != next)
    @settled.push(next)
    @steps += 1
    @recall(edit draft, next, troubled)
    if not limit.allows(@least_cost(draft)) { return false }
    if not rng.chance(odds_of_going_on) { may_displace = false }
    next = @waiting.max_by(exam => F64(draft.stakes[exam]) * rng.float()) else return true
  }
}

// Puts everything back as it was before the last run.
pub fn Chain.undo(edit self, edit draft: Draft) {
  for origin in @origins {
    if draft.period_of[origin.exam] is not none { _ = draft.remove(origin.exam) }
  }

  while @origins.pop() is some(origin) {
    draft.put(origin.period else continue, origin.sitting else continue)
  }
}

// Has the exam wait for a turn, unless it's already part of the chain.
fn Chain.lift(edit self, edit draft: Draft, exam: ExamId) {
  if @origins.any(origin => origin.exam == exam) { return }
  period = draft.period_of[exam]
  sitting = if period is none { none } else { draft.remove(exam) }
  @origins.push(Origin { exam, period, sitting })
  @waiting.push(exam)
}

fn Chain.period_before(self, exam: ExamId) -> PeriodId? {
  try @origins.first_where(origin => origin.exam == exam)?.period
}

// If this exam has left a period, those that it may have kept from their homes get a turn too.
fn Chain.recall(edit self, edit draft: Draft, exam: ExamId, troubled: [ExamId]) {
  left = @period_before(exam) else return
  if draft.period_of[exam] == left { return }
  for other in troubled {
    home = draft.homes[other]?.period else continue
    was_in_the_way = match (Int(home) - Int(left)).abs() {
      0 => true
      1 => draft.links[other].any(link => link.other == exam)
      else => false
    }

    if was_in_the_way and draft.is_clear(other, home) { @lift(edit draft, other) }
  }
}

// What the chain would cost if every exam that's waiting got the period that it wants.
fn Chain.least_cost(self, draft: Draft) -> Cost {
  var stake = 0, moved = 0
  for origin in @origins {
    exam = origin.exam
    is_waiting = @waiting.has(exam)
    if origin.period is none { stake -= draft.stakes[exam] }
    if draft.period_of[exam] is none and not is_waiting { stake += draft.stakes[exam] }
    home = draft.homes[exam] else continue
    if origin.period != home.period { moved -= home.papers }
    if not draft.is_home(exam) and not is_waiting { moved += home.papers }
  }

  Cost { stake, moved }
}

fn Chain.place(edit self, edit draft: Draft, exam: ExamId, may_displace: Bool, edit rng: Rng) {
  prices = @prices(draft, exam, may_displace)
  if may_displace { @learn_detour(draft, exam, prices) }
  is_first = @settled.is_empty()
  insists = is_first and rng.chance(odds_of_insisting)
  for period in @cheapest_first(draft, exam, prices, insists, edit rng) {
    clashing = draft.clashes(exam, period)
    for other in clashing { @lift(edit draft, other) }
    var found = draw_sitting(draft, exam, period, edit rng)
    takes_rooms = is_first or not clashing.is_empty() or rng.chance(odds_of_taking_rooms)
    if may_displace and takes_rooms and not is_content(draft, exam, period, found) {
      for rival in @rivals(draft, exam, period, edit rng) {
        @lift(edit draft, rival)
        found = draw_sitting(draft, exam, period, edit rng)
        if is_content(draft, exam, period, found) { break }
        if found is not none and rng.chance(odds_of_making_do) { break }
      }
    }

    draft.put(period, found else continue)
    return
  }
}

// A guess at what it would cost to clear each period of an exam's clashes, or none if it's barred.
type Prices = SideTable<PeriodId, F64?>

fn Chain.prices(self, draft: Draft, exam: ExamId, may_displace: Bool) -> Prices {
  session = draft.session
  periods = session.periods
  var prices = Prices.filled_by(session.period_ids(), period => {
    if draft.fits_alone(period, exam) { 0.0 } else { none }
  })

  for link in draft.links[exam] {
    at = draft.period_of[link.other] else continue
    price = if may_displace { @price_of_displacing(draft, exam, link.other) } else { none }

    // The periods that are too close to the other exam lie in one stretch around it.
    start = session.periods[at].start
    var first = Int(at)
    while first > 0 and link.is_too_close(periods[first - 1].start, start) { first -= 1 }
    for id in first..periods.size {
      if not link.is_too_close(periods[id].start, start) { break }
      edit sum = prices.items[id]
      sum = if sum is some(so_far) and price is some(more) { so_far + more } else { none }
    }
  }

  prices
}

fn Chain.price_of_displacing(self, draft: Draft, exam: ExamId, other: ExamId) -> F64? {
  session = draft.session
  if @settled.has(other) or (session.pins.has(other) and not session.pins.has(exam)) { return none }
  papers = if draft.homes[other] is some(home) and draft.is_home(other) { home.papers } else { 0 }
  size = session.exams[other].students.size
  F64(papers) * @loyalty + F64(size) * price_of_size + @detours[other] * price_of_detour
}

fn Chain.learn_detour(edit self, draft: Draft, exam: ExamId, prices: Prices) {
  before = @period_before(exam)
  var cheapest = longest_detour * F64(draft.session.exams[exam].students.size)
  for at, price in prices.items {
    if before != PeriodId(at) { cheapest = min(cheapest, price else continue) }
  }

  @detours[exam] += (cheapest - @detours[exam]) * learning_rate
}

// The periods that aren't barred. The prices are blurred, so that no two chains are alike.
fn Chain.cheapest_first(
  self,
  draft: Draft,
  exam: ExamId,
  prices: Prices,
  insists: Bool,
  edit rng: Rng,
) -> List<PeriodId> {
  is_heedless = rng.chance(odds_of_any_period)
  var ranked = List<(F64, PeriodId)>()
  for period in draft.session.period_ids() {
    var price = prices[period] else continue
    if draft.homes[exam] is some(home) {
      if home.period != period {
        price += F64(home.papers) * @loyalty + 0.5
      } else if insists {
        price = -1.0
      }
    }

    blurred = price * (1.0 + rng.float() / 2.0) + rng.float() / 10.0
    ranked.push((if is_heedless { rng.float() } else { blurred }, period))
  }

  ranked.sorted_by(pair => pair.0).map(pair => pair.1)
}

// Like `Draft.find_sitting`, but now and then it passes over some seats, and even kept ones.
fn draw_sitting(draft: Draft, exam: ExamId, period: PeriodId, edit rng: Rng) -> Sitting? {
  if not rng.chance(odds_of_odd_seats) { return draft.find_sitting(period, exam) }
  Offer { free, spare } = draft.offer(period, exam)
  drawn_from = if rng.chance(odds_of_a_spare_few) { spare } else { free }
  few = seating.hide_some_seats(drawn_from, edit rng)
  offer = Offer { free: if rng.chance(odds_of_just_the_few) { few } else { free }, spare: few }
  homes.closest_sitting(draft.session, exam, draft.homes[exam], period, offer)
    else draft.find_sitting(period, exam)
}

// Whether the exam has seats, and no others would keep more of its papers in their rooms.
fn is_content(draft: Draft, exam: ExamId, period: PeriodId, found: Sitting?) -> Bool {
  sitting = found else return false
  home = draft.homes[exam] else return true
  home.period != period or sitting.rooms_kept == home.most_rooms_kept
}

// The exams whose rooms this one could want. Those at one site come first, a room at a time.
fn Chain.rivals(self, draft: Draft, exam: ExamId, period: PeriodId, edit rng: Rng) -> List<ExamId> {
  session = draft.session
  var site = SiteId(rng.below(session.sites.size))
  if draft.homes[exam] is some(home) and home.period == period and rng.chance(odds_of_home_site) {
    if rng.choice(home.parts) is some(part) { site = session.rooms[part.room].site }
  }

  turns = SideTable<RoomId, F64>.filled_by(session.rooms, room => {
    rng.float() + if room.site == site { 0.0 } else { 1.0 }
  })

  var found = List<(F64, ExamId)>()
  for other in draft.periods_in_reach(period, [exam]) {
    elapsed = session.periods[period].start - session.periods[other].start
    for sitting in draft.sittings[other] {
      if @settled.has(sitting.exam) { continue }
      for part in sitting.parts {
        if part.minutes > elapsed { found.push((turns[part.room], sitting.exam)) }
      }
    }
  }

  Set.of(found.sorted_by(pair => pair.0).map(pair => pair.1)).keys()
}
