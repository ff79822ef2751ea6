// Words how much time the playoffs leave open on each channel.
import ./league { League }
import ./plan { Plan }

// A line for each channel that has a stretch, in the league file's order.
pub fn lines(plan: Plan, league: League) -> List<Text> {
  league.broadcasters.flat_map(broadcaster => broadcaster.channels).filter_map(channel => {
    stretches = plan.stretches.filter(stretch => stretch.program.channel == channel.id)
    if stretches.is_empty() { return none }

    minutes = stretches.sum(stretch => stretch.slot.length().seconds()).ceil_div(60)
    "{channel.id}: {minutes} min of dead air"
  })
}
