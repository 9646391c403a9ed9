// Runs the real program on the model's inputs. No other file in this folder calls it.
import ../comparison { Comparison }
import ../journal { locate_serial }
import ../registry { replay }
import ../report
import ../rules { Rules }
import ../samples { events_of, listing_of, rules_of }
import ../skips
import ./slow { State, World, as_listing }

pub fn output_of(
  view: report.View,
  journal: Str,
  state: State,
  rules: Str,
  up_to: Int? = none,
) -> Text {
  registry = replay(events_of(journal))
  mirror = listing_of(as_listing(state))
  given =
    up_to.map(serial => locate_serial(registry.events, serial) else panic("it's past the end"))
  parsed: Rules? = if rules.is_empty() { none } else { rules_of(rules) }
  report.render(view, Comparison(registry, mirror, parsed, given))
}

pub fn output(world: World, view: report.View, state: State) -> Text {
  output_of(view, world.journal(), state, world.rules_text(), world.up_to)
}

// The skipped runs, for a mirror that's taken to be at the journal's end. It has applied one more
// event than the world has, since a gap at the very end would only be lag.
pub fn runs_at_end(world: World, mirror: State) -> List<skips.Run> {
  last_event = "{world.serials[world.head()] + 1} publish last 1 f"
  registry = replay(events_of(world.journal() + last_event))
  skips.find(registry, listing_of("{as_listing(mirror)}last 1 f"), registry.head()).runs
}
