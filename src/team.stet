// The people who could be in one post, which are its pair and the crew's reliefs.
import ./crew { Crew, Person, Post, Relief }
import ./dates { covers }
import ./rotation { Side }

// A relief is known by their position in the crew's list.
pub type Who = first | second | relief(Size)

pub fn Who.of(side: Side) -> Who {
  claim result == if side == :first { :first } else { :second }

  match side {
    :first => :first
    :second => :second
  }
}

// This is the order in which the reports list people.
pub spec fn rank(who: Who) -> Int {
  match who {
    :first => -2
    :second => -1
    :relief(at) => at
  }
}

pub spec fn is_in_order(people: [Who]) -> Bool {
  every at, who in people {
    every earlier in 0..at { rank(people[earlier]) < rank(who) }
  }
}

pub data Team { post: read Post, reliefs: [Relief] = [] }

pub fn team_of(crew: Crew, post: Size) -> Team {
  require post < crew.posts.size

  // Other claims rely on this to pick the right people.
  claim result.post == crew.posts[post] and result.reliefs == crew.reliefs

  Team { post: crew.posts[post], reliefs: crew.reliefs }
}

pub fn Team.person(self, who: Who) -> read Person {
  match who {
    :first => @post.first
    :second => @post.second
    :relief(at) => @reliefs[at].person
  }
}

// A relief's records are for all the posts that they've been in.
pub spec fn Team.was_aboard(self, who: Who, day: Int) -> Bool {
  match who {
    :first => covers(@post.first.stays, day)
    :second => covers(@post.second.stays, day)
    :relief(at) => at < @reliefs.size and covers(@reliefs[at].person.stays, day)
  }
}

pub spec fn Team.trains(self, who: Who, day: Int) -> Bool {
  match who {
    :first => covers(@post.first.training, day)
    :second => covers(@post.second.training, day)
    :relief(at) => at < @reliefs.size and covers(@reliefs[at].person.training, day)
  }
}

pub fn Team.is_covered_by(self, relief: Size) -> Bool {
  relief < @reliefs.size and @reliefs[relief].covers.has(@post.name)
}

// Returns the reliefs who cover the post, in order.
pub fn Team.covering(self) -> List<Size> {
  claim every relief: Size { result.has(relief) == @is_covered_by(relief) }

  var found = List<Size>()
  for relief in 0..@reliefs.size {
    if @is_covered_by(relief) { found.push(relief) }
  }

  found
}

// Lists the pair, and then every relief.
pub fn Team.everyone(self) -> List<Who> {
  claim every who: Who { result.has(who) == (rank(who) < @reliefs.size) }
  claim is_in_order(result)

  var people: List<Who> = [:first, :second]
  for at in 0..@reliefs.size { people.push(:relief(at)) }

  people
}

// This is `is_in_post` for claims.
pub spec fn Team.was_in_post(self, who: Who, day: Int) -> Bool {
  @was_aboard(who, day) and if who is :relief(at) { @reliefs[at].aboard_in == @post.name }
}

// The records have this person aboard on `day`, and in this post. Only a relief's last stay has a
// post, so ask about the records' last date.
pub fn Team.is_in_post(self, who: Who, day: Int) -> Bool {
  claim result == @was_in_post(who, day)

  if who is :relief(at) and @reliefs[at].aboard_in != @post.name { return false }
  @person(who).stays.any(stay => stay.start <= day < stay.end)
}

// Someone other than this person is in the post on `day`.
pub fn Team.has_other_in_post(self, who: Who, day: Int) -> Bool {
  claim result == any other: Who { other != who and @was_in_post(other, day) }

  for at in 0..@reliefs.size {
    if who != :relief(at) and @is_in_post(:relief(at), day) { return true }
  }

  (who != :first and @is_in_post(:first, day)) or (who != :second and @is_in_post(:second, day))
}
