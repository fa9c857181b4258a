import ./samples { tea_time }
import ./things { Thing }

fn verdict_on(rewinds: [Thing]) -> Verdict { judge(tea_time().after(rewinds), rewinds.size, 1) }

expect verdict_on([:cozy]) == :perfect
expect verdict_on([:boots, :cozy]) == :tidy
expect verdict_on([:cozy, :cozy, :cozy]) == :costly
expect verdict_on([:boots]) == :caught
expect verdict_on([:cozy, :teapot, :teapot]) == :no_teapot
