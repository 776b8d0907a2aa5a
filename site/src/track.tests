import ./samples { small_heights, small_track }

expect small_heights.suit(small_track)
expect not Heights { lanes: [[2, 4, 1, 3], [3, 1, 4, 3]] }.suit(small_track)
expect not Heights { lanes: [[2, 4, 1, 3], [3, 1, 5, 2]] }.suit(small_track)
expect not Heights { lanes: [[2, 4, 1, 3]] }.suit(small_track)
