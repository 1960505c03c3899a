// The plan that's being worked on, and what follows from it.
import ../rules/plan { Plan }
import ../rules/survey { Tally }
import ../town/builder

pub var current = Plan(1)

// Each part of the plan is named by itself, so that moving a handle doesn't rebuild the town.
pub live seed = @current.seed
pub live boundary = @current.boundary
pub live kitchens = @current.kitchens
pub live closed_bridges = @current.closed_bridges
pub live promise = @current.promise

pub live town = builder.build(@seed)
pub live rides = @town.rides_from(@kitchens, @closed_bridges)
pub live homes = survey.time_homes(@town.homes, @rides)
pub live verdicts = survey.judge(@homes, @boundary.outline, @promise)
pub live tally = Tally.of(@verdicts)
