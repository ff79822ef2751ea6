// Words how much time the playoffs leave open on each channel, and what covers it.
import ./league { League }
import ./listing { Listing, Patch, patches_in }
import ./plan { Plan }

// A line for each channel that has a stretch, in the league file's order.
pub fn lines(plan: Plan, league: League) -> List<Text> {
  patches = patches_in(plan.guide.listings)
  league.broadcasters.flat_map(broadcaster => broadcaster.channels).filter_map(channel => {
    stretches = plan.stretches.filter(stretch => stretch.program.channel == channel.id)
    if stretches.is_empty() { return none }

    minutes = stretches.sum(stretch => stretch.slot.length().seconds()).ceil_div(60)
    if channel.fill is none { return "{channel.id}: {minutes} min of dead air" }
    "{channel.id}: {counts(patches, channel.id)}; {minutes} min covered"
  })
}

fn counts(patches: [Listing], channel: Str) -> Text {
  own = patches.filter(listing => listing.channel == channel)
  Patch.all.map(patch => "{patch.label} {own.count(listing => listing.patch == patch)}").join(", ")
}
