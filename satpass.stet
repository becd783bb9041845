// Predicts a satellite's passes, and plans the antenna movement and tuning that follow them.

import ./src/orbit { Elements, Orbit, Span }
import ./src/problem { Problem }

// Returns the times that these elements can be used for.
export fn trusted_span(elements: Elements) -> Span fails Problem { Orbit.new(elements).trusted }
