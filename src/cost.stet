// What a cheapest-first walk adds up.

// An edge's cost, or an estimate.
pub type Cost = Int where 0 <= it <= 4_294_967_295

// A route's cost. An Int would overflow on a route of 2^31 of the dearest edges.
pub type Total = i128
