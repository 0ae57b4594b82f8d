// The courts of Aldermere, and whose decisions each must follow.

pub type Level = tribunal | appeal | supreme

// The rows are in the order of the hierarchy, with each court above those that appeal to it.
pub table Court | title: Str                    | short_title: Str  | code: Str | level: Level {
  supreme       | "Supreme Court"               | "Supreme Court"   | "SC"      | :supreme
  north         | "Northern Court of Appeal"    | "Northern Appeal" | "NCA"     | :appeal
  saltmarket    | "Saltmarket Housing Tribunal" | "Saltmarket"      | "SHT"     | :tribunal
  kilnhurst     | "Kilnhurst Housing Tribunal"  | "Kilnhurst"       | "KHT"     | :tribunal
  south         | "Southern Court of Appeal"    | "Southern Appeal" | "SCA"     | :appeal
  fenwick       | "Fenwick Housing Tribunal"    | "Fenwick"         | "FHT"     | :tribunal
  tansy         | "Tansy Vale Housing Tribunal" | "Tansy Vale"      | "THT"     | :tribunal
}

pub fn Court.appeals_to(self) -> Court? {
  match self {
    :supreme => none
    :north | :south => :supreme
    :saltmarket | :kilnhurst => :north
    :fenwick | :tansy => :south
  }
}

// Whether `forum` has to follow this court's decisions. A court can overrule just those it binds.
pub table binds(court: Court, forum: Court) -> Bool {
  :supreme | _                                   => true
  :north   | :north or :saltmarket or :kilnhurst => true
  :south   | :south or :fenwick or :tansy        => true
  _        | _                                   => false
}

spec fn is_above(court: Court, lower: Court) -> Bool {
  parent = lower.appeals_to() else return false
  parent == court or parent.appeals_to() == court
}

// A court binds the courts below it in its own line of appeal. All but a tribunal bind themselves.
claim every court: Court {
  every forum: Court {
    binds(court, forum) == (is_above(court, forum) or (court == forum and court.level != :tribunal))
  }
}

// No court is ever bound by a lower one, or by another at its own level.
claim every court: Court {
  every forum: Court {
    if binds(court, forum) and court != forum { Int(court.level) > Int(forum.level) }
  }
}

test "a tribunal follows its own Court of Appeal and the Supreme Court, and nobody else" {
  expect Court.all.filter(court => binds(court, :kilnhurst)) == [:supreme, :north]
  expect Court.all.filter(court => binds(court, :tansy)) == [:supreme, :south]
}
