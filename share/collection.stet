// What a head buyer sets for a collection. A form shows the message that follows each `where`.
import ./garment { Name }

pub type Places = Int where 1 <= it <= 60, "Enter a whole number from 1 to 60."
pub type Weeks = Int where 1 <= it <= 52, "Enter a whole number from 1 to 52."

// `places` is how many of its samples the shop can make, and `weeks` is how long they'll be on sale.
pub data Terms { name: Name, places: Places, weeks: Weeks }
