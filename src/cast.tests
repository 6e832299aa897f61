// The people and the class sizes that generated tests choose from.

pub const names: List<Text> = ["ann", "bo", "cy", "di", "ed", "flo"]

pub type Who = Int where 0 <= it <= 5
pub type SmallCapacity = Int where 1 <= it <= 4

pub fn those_who(is_chosen: fn(Int) -> Bool) -> List<Text> {
  [0, 1, 2, 3, 4, 5].filter(is_chosen).map(who => copy names[who])
}

// None is a guest.
pub fn name_at_door(who: Who?) -> Text { who.map(it => copy names[it]) else "guest" }
