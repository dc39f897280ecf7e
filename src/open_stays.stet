// Finds the stays that are still under way, but look as if their landing wasn't recorded.
import ./crew { Crew, Person }
import ./dates { Day, covers }
import ./rotation { Side }
import ./team { Team, Who }

// `boarded` begins the whole unbroken stay, even if that's before the period.
pub data OpenStay { name: Text, boarded: Day, is_too_long: Bool, is_shared: Bool }

// This person is aboard on the period's last date, and past the longest stay.
spec fn has_overstayed(crew: Crew, person: Person) -> Bool {
  last = crew.period.end - 1
  every day in last - crew.agreement.longest_stay..=last { covers(person.stays, day) }
}

// This person and someone else are both in the post on this date.
spec fn shares_post(team: Team, who: Who, day: Int) -> Bool {
  team.is_here(who) and team.was_aboard(who, day) and any other: Who {
    other != who and team.is_here(other) and team.was_aboard(other, day)
  }
}

spec fn lists(stays: [OpenStay], person: Person) -> Bool {
  any stay in stays { stay.name == person.name }
}

fn has_company(team: Team, who: Who, end: Day) -> Bool {
  claim result == shares_post(team, who, end - 1)

  if not team.is_here(who) { return false }
  in_post = team.in_post(end)
  in_post.has(who) and in_post.any(other => other != who)
}

fn stay_to_check(crew: Crew, person: Person, is_shared: Bool) -> OpenStay? {
  claim (result is not none) == (is_shared or has_overstayed(crew, person))

  boarded = dates.run_start(person.stays, crew.period.end)
  is_too_long = crew.period.end - boarded > crew.agreement.longest_stay
  if not is_too_long and not is_shared { return none }
  OpenStay { name: person.name, boarded, is_too_long, is_shared }
}

// Lists the pairs, and then the reliefs.
pub fn to_check(crew: Crew) -> List<OpenStay> {
  // Nobody who's still aboard past the longest stay, or in a shared post, is left out.
  claim every post in crew.posts {
    every side: Side {
      if has_overstayed(crew, post.person(side))
          or shares_post(Team { post, reliefs: crew.reliefs }, Who.of(side), crew.period.end - 1) {
        lists(result, post.person(side))
      }
    }
  }

  claim every at, relief in crew.reliefs {
    if has_overstayed(crew, relief.person) or any post in crew.posts {
      shares_post(Team { post, reliefs: crew.reliefs }, :relief(at), crew.period.end - 1)
    } {
      lists(result, relief.person)
    }
  }

  end = crew.period.end
  var stays = List<OpenStay>()
  for post in crew.posts {
    for side in Side.all {
      is_shared = has_company(Team { post, reliefs: crew.reliefs }, Who.of(side), end)
      stays.push(stay_to_check(crew, post.person(side), is_shared) else continue)
    }
  }

  for at, relief in crew.reliefs {
    is_shared =
      crew.posts.any(post => has_company(Team { post, reliefs: crew.reliefs }, :relief(at), end))
    stays.push(stay_to_check(crew, relief.person, is_shared) else continue)
  }

  stays
}
