// The codes of the server's refusals that the page acts on.

// A change was begun on a planned set, which has since been poured or retired.
pub const no_longer_planned = "no_longer_planned"
