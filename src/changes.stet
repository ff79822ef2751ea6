// What differs between the listings that the broadcasters had and a new plan.
import ./booking { Booking }
import ./if_necessary { has_mark, says_if_necessary }
import ./league { League }
import ./lineup { Lineup, collide }
import ./listing { Listing, ProgramId, have_broadcasters, patches_in, same_airing }
import ./on_air { any_listing_airs }
import ./pairing { Pair, are_believable, is_from, is_listed_at, pair_by_game, pair_off }
import ./placing { Placement }
import ./plan { Plan }

pub type Event =
  | canceled
  | moved_to(Listing)
  | no_room        // It isn't canceled, but it has lost its place.
  | not_permitted  // It may no longer use this channel, and has no room on those that it may.
  | withdrawn      // It's no longer in the provisional listings.
  | moved_from(Listing)
  | added
  | now_certain
  | now_possible
  | displaced(by: Listing)
  | restored
  | patch_removed
  | patch_added

// The listing is on the channel whose broadcaster has to be told.
pub data Change { listing: Listing, event: Event }

spec fn is_same_airing(a: Listing, b: Listing) -> Bool {
  a.channel == b.channel and a.slot == b.slot and a.tag == b.tag
}

// It's a game or a pregame show that `listings` has, and `others` doesn't at that place and time.
spec fn is_only_in(listing: Listing, listings: [Listing], others: [Listing]) -> Bool {
  listing.tag is not none
    and listings.has(listing)
    and every other in others { not is_same_airing(other, listing) }
}

// `before` has the same airing, with or without "(if necessary)".
spec fn was_listed(listing: Listing, before: [Listing], with_mark: Bool) -> Bool {
  any earlier in before {
    is_same_airing(earlier, listing) and says_if_necessary(earlier.titles[0]) == with_mark
  }
}

// A game or a pregame show is using some of this program's time.
spec fn is_covered(program: Listing, listings: [Listing]) -> Bool {
  any airing in listings { airing.tag is not none and collide(airing, program) }
}

// A part or a filler is using some of it.
spec fn is_patched(program: Listing, listings: [Listing]) -> Bool {
  any listing in listings { listing.patch is not none and collide(listing, program) }
}

// A program with the same channel, start and first title was displaced last time.
spec fn was_displaced(program: Listing, were_displaced: Set<ProgramId>) -> Bool {
  were_displaced.has(ProgramId {
    channel: program.channel,
    start: program.slot.start,
    title: program.titles[0],
  })
}

// It's a part or a filler that `listings` has, and `others` has none with its channel, times and
// first title.
spec fn is_patch_only_in(listing: Listing, listings: [Listing], others: [Listing]) -> Bool {
  listing.patch is not none and listings.has(listing) and every other in others {
    other.patch is none
      or other.channel != listing.channel
      or other.slot != listing.slot
      or other.titles[0] != listing.titles[0]
  }
}

// The playoffs have changed something about this listing, so its broadcaster has to be told.
pub spec fn is_news(
  listing: Listing,
  before: [Listing],
  were_displaced: Set<ProgramId>,
  guide: [Listing],
  regular: [Listing],
) -> Bool {
  is_only_in(listing, before, guide)
    or is_new_airing(listing, before, guide)
    or (regular.has(listing) and has_changed_cover(listing, before, were_displaced, guide))
    or is_patch_only_in(listing, before, guide)
    or is_patch_only_in(listing, guide, before)
}

spec fn is_new_airing(listing: Listing, before: [Listing], guide: [Listing]) -> Bool {
  listing.tag is not none
    and guide.has(listing)
    and not was_listed(listing, before, says_if_necessary(listing.titles[0]))
}

spec fn has_changed_cover(
  program: Listing,
  before: [Listing],
  were_displaced: Set<ProgramId>,
  guide: [Listing],
) -> Bool {
  if is_covered(program, guide) {
    not was_displaced(program, were_displaced)
  } else {
    is_covered(program, before)
      or is_patched(program, before)
      or was_displaced(program, were_displaced)
  }
}

// The listing has left the guide, and is called canceled just if the results cancel its game.
spec fn Change.is_departure(self, before: [Listing], plan: Plan, league: League) -> Bool {
  tag = @listing.tag else return false
  is_only_in(@listing, before, plan.guide.listings)
    and (@event is :canceled) == (league.status(tag.game) == :canceled)
    and match @event {
      :canceled | :withdrawn => true
      :moved_to(other) => other.tag == tag and any_listing_airs(plan.guide.listings, other)
      :no_room | :not_permitted => any placement in plan.placements {
        placement.listing.tag == tag and placement.fate != :given_channel
      }
      else => false
    }
}

// The listing has come into the guide, or has gained or lost its "(if necessary)".
spec fn Change.is_arrival(self, before: [Listing], guide: [Listing]) -> Bool {
  @listing.tag is not none and guide.has(@listing) and match @event {
    :added => is_only_in(@listing, guide, before)
    :moved_from(other) =>
      is_only_in(@listing, guide, before) and other.tag == @listing.tag and before.has(other)
    :now_certain => not says_if_necessary(@listing.titles[0]) and was_listed(@listing, before, true)
    :now_possible => says_if_necessary(@listing.titles[0]) and was_listed(@listing, before, false)
    else => false
  }
}

// If it's a move out, its two ends are one of the pairs, or it's a show's second airing.
spec fn Change.leaves_by(self, pairs: [Pair], bookings: [Booking]) -> Bool {
  :moved_to(other) = @event else return true
  move = Pair { earlier: @listing, later: other }
  pairs.has(move) or move.goes_with_game(pairs, bookings)
}

// If it's a move in, one of the pairs leads from where it was to this airing.
spec fn Change.arrives_by(self, pairs: [Pair]) -> Bool {
  :moved_from(other) = @event else return true
  any pair in pairs {
    pair.earlier == other and is_same_airing(pair.later, @listing)
  }
}

// If a game moved out, it went somewhere new, left where it's listed, or has another listing.
spec fn Change.is_true_move(
  self,
  before: [Listing],
  listed: [Listing],
  bookings: [Booking],
) -> Bool {
  :moved_to(other) = @event else return true
  other.tag?.role != :game
    or not any_listing_airs(before, other)
    or is_listed_at(other, @listing, bookings)
    or any rival in listed { rival.tag == other.tag and rival != other }
}

// The regular program has lost its time, or got it back.
spec fn Change.is_regular(
  self,
  before: [Listing],
  were_displaced: Set<ProgramId>,
  guide: [Listing],
  regular: [Listing],
) -> Bool {
  regular.has(@listing)
    and has_changed_cover(@listing, before, were_displaced, guide)
    and match @event {
      :displaced(airing) =>
        airing.tag is not none and guide.has(airing) and collide(airing, @listing)
      :restored => not is_covered(@listing, guide)
      else => false
    }
}

// The part or the filler has come or gone.
spec fn Change.is_of_patch(self, before: [Listing], guide: [Listing]) -> Bool {
  match @event {
    :patch_removed => is_patch_only_in(@listing, before, guide)
    :patch_added => is_patch_only_in(@listing, guide, before)
    else => false
  }
}

// All that counts as placed is in the guide.
spec fn are_on_air(plan: Plan) -> Bool {
  every placement in plan.placements {
    placement.fate == :unplaced or any_listing_airs(plan.guide.listings, placement.listing)
  }
}

pub fn since(
  before: [Listing],
  were_displaced: Set<ProgramId>,
  plan: Plan,
  regular: Lineup,
  bookings: [Booking],
  league: League,
) -> List<Change> {
  proved require are_on_air(plan)

  // No change is left out.
  claim every listing: Listing {
    if is_news(listing, before, were_displaced, plan.guide.listings, regular.listings) {
      any change in result { change.listing == listing }
    }
  }

  // None is made up, or called by the wrong name.
  claim every change in result {
    change.is_departure(before, plan, league)
      or change.is_arrival(before, plan.guide.listings)
      or change.is_regular(before, were_displaced, plan.guide.listings, regular.listings)
      or change.is_of_patch(before, plan.guide.listings)
  }

  // No move is made up. One way of pairing the earlier airings with the listings explains them all.
  claim any pairs: List<Pair> {
    (every pair in pairs { is_from(pair, playoffs_in(before), listed_in(plan)) })
      and are_believable(pairs, playoffs_in(before), listed_in(plan), bookings)
      and every change in result {
        change.leaves_by(pairs, bookings) and change.arrives_by(pairs)
      }
  }

  // So if a game has one listing left, and that airs where the game aired before, an airing that's
  // gone has moved there only if it was that very listing, on its own channel.
  claim every change in result { change.is_true_move(before, listed_in(plan), bookings) }

  // Each is on a channel that the playoffs have touched, so there's someone to tell.
  claim if have_broadcasters(before, league)
      and have_broadcasters(plan.guide.listings, league)
      and (every id in were_displaced { league.has_broadcaster(id.channel) }) {
    every change in result { league.has_broadcaster(change.listing.channel) }
  }

  pairs = pair_off(playoffs_in(before), listed_in(plan), bookings, league)
  destinations = destinations_in(plan, before)
  gone = departures(before, plan, pairs, destinations, bookings, league)
  prove every change in gone { change.is_true_move(before, listed_in(plan), bookings) } by {
    pairs_make_true_moves(change, pairs, before, plan, bookings, league)
  }

  gone
    + arrivals(before, plan.guide.listings, pairs.filter(pair => destinations.has(pair.later)))
    + regular_changes(before, were_displaced, plan.guide.listings, regular.listings)
    + patch_changes(before, plan.guide.listings)
}

proof fn pairs_make_true_moves(
  change: Change,
  pairs: [Pair],
  before: [Listing],
  plan: Plan,
  bookings: [Booking],
  league: League,
) {
  require every pair in pairs { is_from(pair, playoffs_in(before), listed_in(plan)) }
  require are_believable(pairs, playoffs_in(before), listed_in(plan), bookings)
  require change.is_departure(before, plan, league) and change.leaves_by(pairs, bookings)
  claim change.is_true_move(before, listed_in(plan), bookings)

  if change.event is :moved_to(other) and other.tag?.role == :game {
    // Only a show can move without a pair of its own.
    prove pairs.has(Pair { earlier: change.listing, later: other })
  }
}

// They're all on the air, and include each listing that was given a channel.
spec fn are_destinations_in(listings: Set<Listing>, plan: Plan) -> Bool {
  (every listing in listings { any_listing_airs(plan.guide.listings, listing) })
    and every placement in plan.placements {
      placement.fate != :given_channel or listings.has(placement.listing)
    }
}

// The listings that an earlier airing can be said to have moved to.
fn destinations_in(plan: Plan, before: [Listing]) -> Set<Listing> {
  proved require are_on_air(plan)
  claim are_destinations_in(result, plan)

  new_airings = only_in(plan.guide.listings, before)
  reached = plan.placements.filter(placement => is_destination(placement, new_airings))
  Set.of(reached.map(placement => placement.listing))
}

fn is_destination(placement: Placement, new_airings: [Listing]) -> Bool {
  match placement.fate {
    :given_channel => true
    // If its own channel had that airing already, the listing has only lost another.
    :airs_anyway => new_airings.has(placement.listing)
    :unplaced => false
  }
}

fn departures(
  before: [Listing],
  plan: Plan,
  pairs: [Pair],
  destinations: Set<Listing>,
  bookings: [Booking],
  league: League,
) -> List<Change> {
  proved require every pair in pairs { is_from(pair, playoffs_in(before), listed_in(plan)) }

  proved require are_destinations_in(destinations, plan)

  claim every listing in before {
    if is_only_in(listing, before, plan.guide.listings) {
      any change in result { change.listing == listing }
    }
  }

  claim every change in result {
    change.is_departure(before, plan, league) and change.leaves_by(pairs, bookings)
  }

  only_in(before, plan.guide.listings).map(listing => Change {
    listing,
    event: departure(listing, pairs, destinations, bookings, league),
  })
}

fn arrivals(before: [Listing], guide: [Listing], pairs: [Pair]) -> List<Change> {
  proved require every pair in pairs {
    pair.earlier.tag == pair.later.tag and before.has(pair.earlier)
  }

  claim every listing in guide {
    if is_new_airing(listing, before, guide) {
      any change in result { change.listing == listing }
    }
  }

  claim every change in result {
    change.is_arrival(before, guide) and change.arrives_by(pairs)
  }

  had = playoffs_in(before)
  playoffs_in(guide)
    .filter_map(listing => Change { listing, event: try arrival(listing, had, pairs) })
}

fn only_in(listings: [Listing], others: [Listing]) -> List<Listing> {
  claim every listing: Listing { result.has(listing) == is_only_in(listing, listings, others) }

  airings = playoffs_in(others)
  playoffs_in(listings).filter(listing => same_airing(airings, listing) is none)
}

// Each game and pregame show that isn't canceled, whether or not it airs. Those that were given a
// channel come first, as the order decides between pairings that are equally likely.
fn listed_in(plan: Plan) -> List<Listing> {
  claim every listing: Listing {
    result.has(listing) == any placement in plan.placements { placement.listing == listing }
  }

  plan.placements
    .sorted_by(placement => placement.fate != :given_channel)
    .map(placement => placement.listing)
}

fn playoffs_in(listings: [Listing]) -> List<Listing> {
  listings.filter(listing => listing.tag is not none)
}

fn departure(
  gone: Listing,
  pairs: [Pair],
  destinations: Set<Listing>,
  bookings: [Booking],
  league: League,
) -> Event {
  if league.status(gone.playoff_tag().game) == :canceled { return :canceled }
  pair = pairs.first_where(pair => pair.earlier == gone)
    else pair_by_game(gone, pairs, bookings)
    else return :withdrawn
  if destinations.has(pair.later) { return :moved_to(pair.later) }
  if pair.may_stay(bookings) { :no_room } else { :not_permitted }
}

// Returns none if nothing about this airing has changed.
fn arrival(airing: Listing, had: [Listing], pairs: [Pair]) -> Event? {
  earlier = same_airing(had, airing) else {
    pair = pairs.first_where(pair => pair.later == airing)
      else pairs.first_where(pair => pair.later.is_same_airing(airing))
      else return :added
    return :moved_from(pair.earlier)
  }

  if has_mark(earlier.title()) == has_mark(airing.title()) { return none }
  if has_mark(airing.title()) { :now_possible } else { :now_certain }
}

fn regular_changes(
  before: [Listing],
  were_displaced: Set<ProgramId>,
  guide: [Listing],
  regular: [Listing],
) -> List<Change> {
  claim every listing in regular {
    if has_changed_cover(listing, before, were_displaced, guide) {
      any change in result { change.listing == listing }
    }
  }

  claim every change in result { change.is_regular(before, were_displaced, guide, regular) }

  had = before.filter(listing => not listing.is_regular())
  has = playoffs_in(guide)
  regular.filter_map(listing => Change {
    listing,
    event: try regular_event(listing, had, has, were_displaced),
  })
}

// Returns none if the program is still on, or still displaced.
fn regular_event(
  program: Listing,
  had: [Listing],
  has: [Listing],
  were_displaced: Set<ProgramId>,
) -> Event? {
  is_recorded = were_displaced.has(program.program_id())
  airing = has.first_where(other => other.clashes(program)) else {
    return if is_recorded or had.any(earlier => earlier.clashes(program)) {
      :restored
    } else {
      none
    }
  }

  if is_recorded { none } else { :displaced(by: airing) }
}

fn patch_changes(before: [Listing], guide: [Listing]) -> List<Change> {
  claim every listing: Listing {
    if is_patch_only_in(listing, before, guide) or is_patch_only_in(listing, guide, before) {
      any change in result { change.listing == listing }
    }
  }

  claim every change in result { change.is_of_patch(before, guide) }

  patches_only_in(before, guide).map(listing => Change { listing, event: :patch_removed })
    + patches_only_in(guide, before).map(listing => Change { listing, event: :patch_added })
}

fn patches_only_in(listings: [Listing], others: [Listing]) -> List<Listing> {
  claim every listing: Listing {
    result.has(listing) == is_patch_only_in(listing, listings, others)
  }

  known = patches_in(others)
  patches_in(listings).filter(listing => not known.any(other => {
    other.slot == listing.slot
      and other.channel == listing.channel
      and other.title() == listing.title()
  }))
}
