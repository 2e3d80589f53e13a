// What a caller is told about each member of a proposed team, in a check or a refusal.
import json { Json }
import time { Date }
import ./access { Role }
import ./availability { Member, Obstacle, Proposal, Reason, is_free, obstacles, shortest_delay }
import ./promises { Work }

pub data ObstacleReport is Json { reason: Reason, booking_id: Int, engagement_id: Int, day: Date }

pub data MemberReport {
  person_id: Int,
  is_free: Bool,
  free_from: Date?,                   // None if that's after the year 9999.
  obstacles: List<ObstacleReport>??,  // Left out for a scheduler.
}

pub MemberReport is Json { writes_null = true }

fn date_of(day: Int) -> Date? {
  claim if result is some(date) {
    date.day_number() == day
  } else {
    day < -719_528 or day > 2_932_896
  }

  Date.from_day_number(try time.DayNumber.of(day))
}

spec fn shows(report: MemberReport, found: [Obstacle]) -> Bool {
  report.obstacles is some(some(shown))
    and shown.size == found.size
    and every at, obstacle in found {
      shown[at].reason == obstacle.reason
        and shown[at].booking_id == obstacle.booking_id
        and shown[at].engagement_id == obstacle.engagement_id
        and shown[at].day.day_number() == obstacle.day
    }
}

fn on_member(proposed: Work, member: Member, role: Role) -> MemberReport {
  claim result.is_free == is_free(member.person_id, proposed, member.schedule)
  claim result.free_from
    == date_of(proposed.days.first + shortest_delay(member.person_id, proposed, member.schedule))

  // A scheduler learns how long the person has to wait, and nothing else about their other work.
  claim if role == :scheduler {
    result == MemberReport {
      person_id: member.person_id,
      is_free: shortest_delay(member.person_id, proposed, member.schedule) == 0,
      free_from: date_of(
        proposed.days.first + shortest_delay(member.person_id, proposed, member.schedule)
      ),
      obstacles: none,
    }
  }

  claim if role is :partner | :compliance {
    shows(result, obstacles(member.person_id, proposed, member.schedule))
  }

  found = obstacles(member.person_id, proposed, member.schedule)
  shown = found.map(obstacle => ObstacleReport {
    reason: obstacle.reason,
    booking_id: obstacle.booking_id,
    engagement_id: obstacle.engagement_id,
    day: Date.from_day_number(obstacle.day),
  })

  MemberReport {
    person_id: member.person_id,
    is_free: found.is_empty(),
    free_from: date_of(
      proposed.days.first + shortest_delay(member.person_id, proposed, member.schedule)
    ),
    obstacles: if role.knows_every_client() { some(some(shown)) } else { none },
  }
}

pub fn on_team(proposal: Proposal, role: Role) -> List<MemberReport> {
  claim result.size == proposal.team.size
  claim every at, member in proposal.team {
    result[at].person_id == member.person_id
      and result[at].is_free == is_free(member.person_id, proposal.work, member.schedule)
      and result[at].free_from == date_of(
        proposal.work.days.first + shortest_delay(member.person_id, proposal.work, member.schedule)
      )
  }

  claim every at, member in proposal.team { result[at] == on_member(proposal.work, member, role) }
  claim if role == :scheduler {
    every report in result { report.obstacles is none }
  }

  proposal.team.map(member => on_member(proposal.work, member, role))
}
