// What a head buyer sets for a collection. A form shows the message that follows each `where`.
import json { Json }
import ./garment { Name }

// How many of its samples the shop can make.
pub type Places = Int where 1 <= it <= 60, "Enter a whole number from 1 to 60."

// How long they'll be on sale before their sales are counted.
pub type Weeks = Int where 1 <= it <= 52, "Enter a whole number from 1 to 52."

// This is saved, sent to the team and set by a head buyer as a whole. So a field that only the
// server may see or set belongs elsewhere.
pub data Terms { name: Name, places: Places, weeks: Weeks }

pub Terms is Json
