// What the proofs know about the search.
part of handover

spec fn cycle_meets_training(post: Post, side: Side, day: Int) -> Bool {
  is_due(post.rotation, side, day) and covers(post.person(side).training, day)
}

spec fn is_clear_from(post: Post, from: Int) -> Bool {
  every side: Side, day: Int {
    if day >= from { not cycle_meets_training(post, side, day) }
  }
}

// From that day on, the rotation has this person ashore for all of these courses.
spec fn misses(rotation: Rotation, side: Side, courses: [Span], from: Int) -> Bool {
  every course in courses {
    every day in max(course.start, from)..course.end { not is_due(rotation, side, day) }
  }
}

spec fn has_no_training(post: Post, side: Side, from: Int, until: Int) -> Bool {
  every day in from..until { not covers(post.person(side).training, day) }
}

spec fn Search.trains_on(self, side: Side, day: Int) -> Bool {
  @is_training.get(Int(side)) is some(marks) and marks.get(day - @window.start) == true
}

// The search has this post's rotation and training.
spec fn Search.is_about(self, post: Post) -> Bool {
  @rotation == post.rotation and is_clear_from(post, @rejoins_from) and every side: Side {
    every day in @window.start..@window.end {
      @trains_on(side, day) == covers(post.person(side).training, day)
    }
  }
}
