// How well a Post-mortem's players reported on their links.
import ../share/basics { Link }
import ../share/setup
import ./game { Game }
import ./network

// `right` is out of `links`. A link whose sender made no report is wrong, but it's neither missed
// nor a false alarm.
pub data Score {
  right: Size,
  links: Size,
  missed: List<Link>,
  false_alarms: List<Link>,
  is_full_recovery: Bool,
}

type Finding = right | missed | false_alarm | unreported

table finding(is_dead: Bool, is_marked: Bool) -> Finding {
  true  | false => :missed
  false | true  => :false_alarm
  _     | _     => :right
}

fn judge(played: Game, link: Link) -> Finding {
  spec is_wrong = played.report_of(link.from) is not none and not is_reported_rightly(played, link)
  claim (result == :right) == is_reported_rightly(played, link)
  claim (result == :missed) == (is_wrong and played.deal.broken.has(link))
  claim (result == :false_alarm) == (is_wrong and not played.deal.broken.has(link))

  marked = played.report_of(link.from) else return :unreported
  finding(played.deal.broken.has(link), marked.has(link.to))
}

// Only a Post-mortem whose vote has closed has a score.
pub fn of(played: Game) -> Score? {
  spec size = played.deal.players.size
  claim (result is not none) == (played.kind == :post_mortem and played.status == :decided)
  claim if result is some(score) {
    score.links == setup.link_count(size)
      and score.right == network.all_links(size).count(link => is_reported_rightly(played, link))
  }

  claim if result is some(score) {
    score.is_full_recovery
      == (played.outcome() == :perfect and every link: Link {
        if is_in_game(played, link) { is_reported_rightly(played, link) }
      })
  }

  claim if result is some(score) {
    every link: Link {
      spec is_wrong = is_in_game(played, link)
        and played.report_of(link.from) is not none
        and not is_reported_rightly(played, link)
      score.missed.has(link) == (is_wrong and played.deal.broken.has(link))
        and score.false_alarms.has(link) == (is_wrong and not played.deal.broken.has(link))
    }
  }

  // Nobody is congratulated after a loss, a missed vote or a mistake that the replay lists.
  claim if result is some(score) and score.is_full_recovery {
    score.right == score.links
      and score.missed.is_empty()
      and score.false_alarms.is_empty()
      and every seat in 0..size {
        played.choice_of(seat) is some(leader) and played.deal.is_freshest(leader)
      }
  }

  if played.kind is not :post_mortem or played.status is not :decided { return none }
  links = network.all_links(played.deal.players.size)
  right = links.count(link => judge(played, link) is :right)
  Score {
    right,
    links: links.size,
    missed: links.filter(link => judge(played, link) is :missed),
    false_alarms: links.filter(link => judge(played, link) is :false_alarm),
    is_full_recovery: played.outcome() == :perfect and right == links.size,
  }
}

// ## What the claims mean

spec fn is_in_game(played: Game, link: Link) -> Bool {
  link.from != link.to and max(link.from, link.to) < played.deal.players.size
}

spec fn is_reported_rightly(played: Game, link: Link) -> Bool {
  played.report_of(link.from) is some(marked)
    and marked.has(link.to) == played.deal.broken.has(link)
}
