// The limits on a collection. A form shows the message that follows each `where`.

// How many of its samples the shop can make.
pub type Places = Int where 1 <= it <= 60, "Enter a whole number from 1 to 60."

// How long they'll be on sale before their sales are counted.
pub type Weeks = Int where 1 <= it <= 52, "Enter a whole number from 1 to 52."
