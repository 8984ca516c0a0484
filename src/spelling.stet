// What each line of a listing says. The program doesn't call anything here.
import ./allowable { follows_a_rest, is_rest }
import ./network { LegId, Network }
import ./numbering { Span, all_trips, is_taken }

// The lines of the trips from position `start` in the list up to `end`.
pub spec fn listing_of(network: Network, start: Int, end: Int) -> [u8] {
  decreases end - start

  if end <= start { [] } else { listing_of(network, start, end - 1) + line_of(network, end) }
}

// The text is some consecutive lines of the listing, whose trips are all in the span.
pub spec fn is_in_listing(network: Network, whole: Span, text: [u8]) -> Bool {
  any span: Span {
    whole.first <= span.first
      and span.end <= whole.end
      and text == listing_of(network, span.first, span.end)
  }
}

pub spec fn line_of(network: Network, number: Int) -> [u8] {
  signed_decimal(number) + after_number(network, number)
}

pub spec fn after_number(network: Network, number: Int) -> [u8] {
  opaque
  chain_text(network, all_trips(network).get(number - 1) else []) + "\n"
}

// Its base, and then its legs, with a bar for each rest.
pub spec fn chain_text(network: Network, chain: [LegId]) -> [u8] {
  last = chain.last() else return []
  before = if chain.size == 1 {
    " " + network.base_spelling(network.leg(last).from)
  } else {
    chain_text(network, chain[..chain.size - 1])
  }

  before + step_text(network, last, follows_a_rest(network, chain))
}

pub spec fn step_text(network: Network, leg_id: Int, follows_rest: Bool) -> [u8] {
  (if follows_rest { " | " } else { " " })
    + network.flight_spelling(leg_id)
    + (if network.leg(leg_id).is_ridden { ",dh" } else { "" })
}

// What a line says after a leg, if the trip goes on this way from there.
pub spec fn way_text(network: Network, leg_id: Int, way: [LegId]) -> [u8] {
  decreases way.size

  next = way.first() else return "\n"
  step_text(network, next, is_rest(network.rules, network.leg(leg_id), network.leg(next)))
    + way_text(network, next, way[1..])
}

// The text has this number of trips, and then names each of our flights that no allowable trip
// flies, from any base.
pub spec fn is_footer(network: Network, trips: Int, text: [u8]) -> Bool {
  any uncovered: List<LegId> {
    are_uncovered(network, uncovered) and text == footer_text(network, trips, uncovered)
  }
}

pub spec fn are_uncovered(network: Network, leg_ids: [LegId]) -> Bool {
  leg_ids.all_distinct(leg_id => leg_id)
    and network.is_in_leaving_order(leg_ids)
    and every leg_id: LegId {
      leg_ids.has(leg_id)
        == (leg_id < network.legs.size
          and not network.leg(leg_id).is_ridden
          and not is_taken(network, leg_id, 0, all_trips(network).size))
    }
}

pub spec fn footer_text(network: Network, trips: Int, uncovered: [LegId]) -> [u8] {
  "trips "
    + signed_decimal(trips)
    + "\n"
    + uncovered.flat_map(leg_id => "uncovered " + network.flight_spelling(leg_id) + "\n")
}

pub proof fn runs_are_in_listing(network: Network, whole: Span, run: Span) {
  require whole.first <= run.first, run.end <= whole.end
  claim is_in_listing(network, whole, listing_of(network, run.first, run.end))
}

pub proof fn split_line(network: Network, number: Int, node: [LegId], way: [LegId]) {
  require node.size > 0, all_trips(network).get(number - 1) == node + way
  decreases way.size
  claim after_number(network, number)
    == chain_text(network, node) + way_text(network, node[node.size - 1], way)

  if way.size > 0 { split_line(network, number, node + [way[0]], way[1..]) }
}

pub proof fn join_listings(network: Network, start: Int, middle: Int, end: Int) {
  require start <= middle <= end
  decreases end - middle
  claim listing_of(network, start, end)
    == listing_of(network, start, middle) + listing_of(network, middle, end)

  if middle < end { join_listings(network, start, middle, end - 1) }
}

pub proof fn texts_grow(network: Network, chain: [LegId], size: Int) {
  require 0 <= size <= chain.size
  decreases chain.size
  claim chain_text(network, chain[..size]).is_prefix_of(chain_text(network, chain))

  if 0 < size < chain.size { texts_grow(network, chain[..chain.size - 1], size) }
}
