// Those who turned up to a class without a place. They're kept apart from the places and the queue,
// so recording one changes neither.

pub type WalkIn = member(Text) | guest

// Guests have no accounts, and are only counted.
pub data WalkIns { members: List<Text> = [], guests: Size = 0 }

pub fn WalkIns.count(self) -> Int { @members.size + @guests }

pub fn WalkIns.add(edit self, walk_in: WalkIn) {
  match walk_in {
    :member(id) => @members.push(id)
    :guest => @guests += 1
  }
}

pub fn WalkIns.has(self, walk_in: WalkIn) -> Bool {
  match walk_in {
    :member(id) => @members.has(id)
    :guest => @guests > 0
  }
}

pub fn WalkIns.remove(edit self, walk_in: WalkIn) {
  require @has(walk_in)

  match walk_in {
    :member(id) => @members.retain(it => it != id)
    :guest => @guests -= 1
  }
}
