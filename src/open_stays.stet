// Finds the stays that are still under way, but look as if their landing wasn't recorded.
import ./crew { Crew, Person }
import ./dates { Day, covers }
import ./rotation { Side }
import ./team { Team, Who, team_of }

// `boarded` begins the whole unbroken stay, even if that's before the period.
pub data OpenStay { name: Text, boarded: Day, is_too_long: Bool, is_shared: Bool }

// This person is aboard on the period's last date, and past the longest stay.
spec fn has_overstayed(crew: Crew, person: Person) -> Bool {
  last = crew.period.end - 1
  every day in last - crew.agreement.longest_stay..=last { covers(person.stays, day) }
}

// This person and someone else are both in the post on this date.
spec fn shares_post(team: Team, who: Who, day: Int) -> Bool {
  team.was_in_post(who, day) and any other: Who { other != who and team.was_in_post(other, day) }
}

spec fn lists(stays: [OpenStay], person: Person) -> Bool {
  any stay in stays { stay.name == person.name }
}

// This one of the pair is listed, if they've overstayed or share their post.
spec fn lists_if_suspect(crew: Crew, stays: [OpenStay], team: Team, side: Side) -> Bool {
  person = team.post.person(side)
  if has_overstayed(crew, person) or shares_post(team, Who.of(side), crew.period.end - 1) {
    lists(stays, person)
  }
}

fn has_company(team: Team, who: Who, day: Int) -> Bool {
  claim result == shares_post(team, who, day)

  team.is_in_post(who, day) and team.has_other_in_post(who, day)
}

fn stay_to_check(crew: Crew, person: Person, is_shared: Bool) -> OpenStay? {
  claim (result is not none) == (is_shared or has_overstayed(crew, person))

  boarded = dates.run_start(person.stays, crew.period.end)
  is_too_long = crew.period.end - boarded > crew.agreement.longest_stay
  if not is_too_long and not is_shared { return none }
  OpenStay { name: person.name, boarded, is_too_long, is_shared }
}

// Lists the pairs, and then the reliefs.
pub fn to_check(crew: Crew) -> List<OpenStay> {
  // Nobody who's still aboard past the longest stay, or in a shared post, is left out.
  claim every post in 0..crew.posts.size {
    every side: Side { lists_if_suspect(crew, result, team_of(crew, post), side) }
  }

  claim every at, relief in crew.reliefs {
    if has_overstayed(crew, relief.person) or any post in 0..crew.posts.size {
      shares_post(team_of(crew, post), :relief(at), crew.period.end - 1)
    } {
      lists(result, relief.person)
    }
  }

  last = crew.period.end - 1
  teams = List.filled_by(crew.posts.size, post => team_of(crew, post))
  var stays = List<OpenStay>()
  for at, team in teams {
    for nth, side in Side.all {
      invariant every post, done in teams {
        every each: Side {
          if post < at or (post == at and Int(each) < nth) {
            lists_if_suspect(crew, stays, done, each)
          }
        }
      }

      is_shared = has_company(team, Who.of(side), last)
      stays.push(stay_to_check(crew, team.post.person(side), is_shared) else continue)
    }
  }

  for at, relief in crew.reliefs {
    is_shared = teams.any(team => has_company(team, :relief(at), last))
    stays.push(stay_to_check(crew, relief.person, is_shared) else continue)
  }

  stays
}
