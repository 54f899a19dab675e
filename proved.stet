// Rules that compare two calls of the library.

import ./reservoir { Reservoir }
import ./src/advice { Request }
import ./src/present { heeds_present }

// Advice is either exactly the present flows, when those should be kept, or exactly what it would
// be without them.
pub proof fn present_flows_are_kept_or_ignored(reservoir: Reservoir, request: Request) {
  claim if reservoir.advise(request) returns given
      and reservoir.advise(Request { ..request, present: none }) returns otherwise {
    heeds_present(given, otherwise, request)
  }
}

// Saying how the gates are set never costs the operator water, or advice that's acceptable.
pub proof fn present_flows_do_no_harm(reservoir: Reservoir, request: Request) {
  claim if reservoir.advise(request) returns given
      and reservoir.advise(Request { ..request, present: none }) returns otherwise {
    given.flow_l_per_s == otherwise.flow_l_per_s
      and (given.is_acceptable or not otherwise.is_acceptable)
  }
}
