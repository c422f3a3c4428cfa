// The limits of every route that judges lenses.
import server/http

// A reference's drift may reach years of calibrations, and a lens may be judged by as many.
pub fn for_judging() -> http.Options { http.Options { cpu: 10s, memory: 1 << 30 } }
