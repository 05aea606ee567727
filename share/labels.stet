// The tick box under a pasted list, which the server names when it refuses a line.
pub const move_box_label = "Move anyone who's in another intake"
