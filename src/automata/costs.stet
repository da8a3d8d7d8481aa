// What each kind of work on an automaton costs, in a Budget's steps. Work that isn't here costs one
// step for each edge, state, label or byte that it goes over.
//
// These values decide which combinations are too complex. So changing one changes what users are
// refused, even where the work has become cheaper.

// Building and combining states.

// Looking a state up by its edges, whether or not it's there.
pub const state_lookup = 3

// Keeping a new state, and each of its edges, both in the state and in its key.
pub const new_state = 65
pub const new_edge = 11

// Remembering what two states combine to.
pub const combined_pair = 24

// Trying each digit at one place in a range's numbers, and remembering the state that they make.
pub const digit_place = 120

// Factoring a state into parts.

// Remembering a state's parts, and keeping each.
pub const factored_state = 30
pub const new_part = 6

// Copying one of the parts that were remembered.
pub const copied_part = 3

// Labeling numbers and words.

// Visiting a state in the search for runs.
pub const run_search_visit = 3

// Remembering whether a state's numerals are evenly spaced.
pub const spacing_check = 25

// Taking off a digit that all of a set's numerals begin with.
pub const common_digit = 5

// Making and remembering the label for a set of numerals.
pub const number_label = 80

// Folding one of a field's words.
pub const folded_word = 250

// Folding a byte of those words, if the longest has this many characters. Longer words can nest
// more deeply, and each level goes over their bytes again.
pub fn folded_byte(longest: Size) -> Int { 4 + longest / 8 }

// Making the graph of an answer's fields, and taking its stops out.

// Keeping a stop, and a way out of one.
pub const new_stop = 70
pub const new_way = 25

// Looking at a stop, and at a way out of one, in each round of taking stops out.
pub const stop_in_round = 10
pub const way_in_round = 2

// Joining a way into a stop that's been taken out to a way out of it.
pub const bypass = 40
