// When things land, and how long the page allows for them. Times count from the start of a clip.
//
// The allowances are fixed, since one that followed its handful would give away a Sol. They rest on
// the streets' sizes and gaps in streets.stet, the rattles in rattle.stet, the rings in tones.stet
// and the slowdown in pace.stet. After a change to any of those, timing.tests shows which
// allowances have to move.
//
//     ms      at the extreme                                        allowed for by
//     700     the first landing                                     first_landing_ms
//     1473    the soonest that a handful rings out, on a Button     shortest_ring_ms, 1400
//     2380    the latest landing                                    latest_landing_ms
//     3708    the latest that a handful comes to rest, on a Moon    unseen_ms, 4000
//     5595    the latest that it rings out, on a Sol                passerby_time, 6000
//     8955    the latest that its slow replay does                  slow_unseen_ms, 10,500

// The picture shows each thing falling for this long before it lands.
pub const fall_ms = 260

// A kind that's dropped alone comes into view just as it's pressed, so these two have to agree.
// It's saved as heard when it lands. test/speaker.mjs has the time written out again.
pub const lone_landing_ms = fall_ms

// The time that a passerby takes to reach the case.
pub const first_landing_ms = 700

// Each later landing follows the one before by the street's gap, stretched or shrunk at random.
pub const shortest_gap_percent = 60
pub const longest_gap_percent = 140

// The fullest handful, with every gap at its longest. That's three gaps of 560 in Market Square, or
// four of 420 on Station Steps. It's written out since dealing is proved to keep to it.
pub const latest_landing_ms = 2380

// Nothing that's dealt has rung out this soon, so a halt before then costs a set whatever fell.
pub const shortest_ring_ms = 1400

// Every unseen handful is shown for this long. It has come to rest by then, though it may ring on.
pub const unseen_ms = 4000

// A set's passersby come this far apart, so that each handful rings out before the next.
pub const passerby_time = 6s

// A slow replay of an unseen handful is shown for this long. Its passerby walks out of the picture
// in about the last tenth of that, and has to be in sight until the handful has rung out.
pub const slow_unseen_ms = 10_500
