// The people who could be in one post, which are its pair and the crew's reliefs.
import ./crew { Person, Post, Relief }
import ./dates { Day, covers }
import ./rotation { Side }

// A relief is known by their position in the crew's list.
pub type Who = first | second | relief(Size)

pub fn Who.of(side: Side) -> Who {
  claim result == if side == :first { :first } else { :second }

  match side {
    :first => :first
    :second => :second
  }
}

// This is the order in which the reports list people.
pub spec fn rank(who: Who) -> Int {
  match who {
    :first => -2
    :second => -1
    :relief(at) => at
  }
}

pub spec fn is_in_order(people: [Who]) -> Bool {
  every at, who in people {
    every earlier in 0..at { rank(people[earlier]) < rank(who) }
  }
}

pub data Team { post: read Post, reliefs: [Relief] = [] }

pub fn Team.person(self, who: Who) -> read Person {
  match who {
    :first => @post.first
    :second => @post.second
    :relief(at) => @reliefs[at].person
  }
}

// A relief's records are for all the posts that they've been in.
pub spec fn Team.was_aboard(self, who: Who, day: Int) -> Bool {
  match who {
    :first => covers(@post.first.stays, day)
    :second => covers(@post.second.stays, day)
    :relief(at) => at < @reliefs.size and covers(@reliefs[at].person.stays, day)
  }
}

pub spec fn Team.trains(self, who: Who, day: Int) -> Bool {
  match who {
    :first => covers(@post.first.training, day)
    :second => covers(@post.second.training, day)
    :relief(at) => at < @reliefs.size and covers(@reliefs[at].person.training, day)
  }
}

// If this person is aboard as the records end, it's in this post.
pub fn Team.is_here(self, who: Who) -> Bool {
  :relief(at) = who else return true
  at < @reliefs.size and @reliefs[at].aboard_in == @post.name
}

pub fn Team.is_covered_by(self, relief: Size) -> Bool {
  relief < @reliefs.size and @reliefs[relief].covers.has(@post.name)
}

// Returns the reliefs who cover the post, in order.
pub fn Team.covering(self) -> List<Size> {
  claim every relief: Size { result.has(relief) == @is_covered_by(relief) }

  var found = List<Size>()
  for relief in 0..@reliefs.size {
    if @is_covered_by(relief) { found.push(relief) }
  }

  found
}

fn Team.is_in_post(self, who: Who, start: Day) -> Bool {
  claim result == (@is_here(who) and @was_aboard(who, start - 1))

  @is_here(who) and dates.run_start(@person(who).stays, start) < start
}

// This person is in this post on the day before `start`, and nobody else is.
pub fn Team.is_alone(self, who: Who, start: Day) -> Bool {
  claim result == every each: Who {
    (@is_here(each) and @was_aboard(each, start - 1)) == (each == who)
  }

  for at in 0..@reliefs.size {
    if who != :relief(at) and @is_in_post(:relief(at), start) { return false }
  }

  @is_in_post(who, start)
    and (who == :first or not @is_in_post(:first, start))
    and (who == :second or not @is_in_post(:second, start))
}

// Lists those who are in this post on the day before `start`.
pub fn Team.in_post(self, start: Day) -> List<Who> {
  claim every who: Who {
    result.has(who) == (@is_here(who) and @was_aboard(who, start - 1))
  }

  claim is_in_order(result)

  var here: List<Who> = [:first, :second]
  for at, relief in @reliefs {
    invariant every who: Who { here.has(who) == (@is_here(who) and rank(who) < at) }
    invariant is_in_order(here)

    if relief.aboard_in == @post.name { here.push(:relief(at)) }
  }

  here.filter(who => dates.run_start(@person(who).stays, start) < start)
}
