// A shot's version counts the changes after which somebody may owe a frame that they didn't before.

pub type Version = Int where it >= 1
